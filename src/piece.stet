// A piece is a list of jumps, each of which can also be made in reverse.

// The lowest Int is left out, since it has no reverse.
pub type Coordinate = Int where it > Int.min_value()

// A jump, or the offset of one square from another. x runs to the right, and y runs up.
pub data Vector { x: Coordinate, y: Coordinate }

Vector is Shown {
  fn text(self) -> Text { "{@x},{@y}" }
}

pub data UnknownJump { word: Text }

pub table Leaper | short: Coordinate | long: Coordinate {
  wazir          | 0                 | 1
  ferz           | 1                 | 1
  dabbaba        | 0                 | 2
  knight         | 1                 | 2
  alfil          | 2                 | 2
  camel          | 1                 | 3
  zebra          | 2                 | 3
  giraffe        | 1                 | 4
}

pub fn Vector.reversed(self) -> Vector { Vector { x: -@x, y: -@y } }

// Reads two numbers with a separator between them, as in "3,-1".
pub fn parse_vector(text: Str, separator: Str = ",") -> Vector? {
  (x, y) = text.cut_text(separator)
  Vector { x: try parse_coordinate(x), y: try parse_coordinate(try y) }
}

fn parse_coordinate(text: Str) -> Coordinate? { Coordinate.of(try text.to_int()) }

// Returns the jumps that the words stand for, in order. A jump is left out if it or its reverse has
// come already.
pub fn parse_jumps(words: [Text]) -> List<Vector> {
  var jumps = Set<Vector>()
  for word in words {
    named = parse_word(word) else fail UnknownJump { word }
    for jump in named {
      if not jumps.has(jump.reversed()) { jumps.add(jump) }
    }
  }

  jumps.keys()
}

fn parse_word(word: Str) -> List<Vector>? {
  if Leaper.from_name(word) is some(leaper) {
    return mirror_images(Vector { x: leaper.short, y: leaper.long })
  }

  if parse_vector(word, ":") is some(leap) { return mirror_images(leap) }
  [try parse_vector(word)]
}

// With their reverses, these are all eight ways to turn and mirror a leap.
fn mirror_images(leap: Vector) -> List<Vector> {
  Vector { x, y } = leap
  [leap, Vector { x, y: -y }, Vector { x: y, y: x }, Vector { x: y, y: -x }]
}
