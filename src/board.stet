// Finite boards.
import ./piece

pub type Side = Int where 1 <= it <= Size.max_items()
pub data Dimensions { width: Side, height: Side }

// Reads a width and a height, as in "10x8". No list could hold more squares than this accepts.
pub fn parse_dimensions(text: Str) -> Dimensions? {
  sides = try piece.parse_vector(text, "x")
  (width, height) = (try Side.of(sides.x), try Side.of(sides.y))
  if width > Size.max_items() / height { return none }
  Dimensions { width, height }
}

expect parse_dimensions("10x8") == Dimensions { width: 10, height: 8 }
expect parse_dimensions(each("8", "8x", "0x8", "8x-1", "8x8x8", "4294967296x4294967296")) is none
