// Finite boards, and their squares.
import ./picture
import ./piece { Vector }

pub type Side = Int where 1 <= it <= Size.max_items()
pub data Dimensions { width: Side, height: Side }

// Reads a width and a height, as in "10x8". No list could hold more squares than this accepts.
pub fn parse_dimensions(text: Str) -> Dimensions? {
  sides = try piece.parse_vector(text, 'x')
  (width, height) = (try Side.of(sides.x), try Side.of(sides.y))
  if width > Size.max_items() / height { return none }
  Dimensions { width, height }
}

// A column and a row, counted from 0 at the bottom left. It's written as in chess, so that's a1.
pub data Square { x: Size, y: Size }

Square is Shown {
  fn text(self) -> Text { "{picture.letters(@x)}{@y + 1}" }
}

pub fn Square.offset_to(self, end: Square) -> Vector { Vector { x: end.x - @x, y: end.y - @y } }

pub fn parse_square(text: Str) -> Square? {
  letter_count = try text.bytes.find_where(byte => byte is not 'a'..='z')
  var column = 0
  for letter in text.bytes[..letter_count] {
    column = try (try column.checked_mul(26)).checked_add(letter - 'a' + 1)
  }

  row = try text.bytes[letter_count..].parse_digits(10)
  if column == 0 or row == 0 { return none }
  Square { x: try Size.of(column - 1), y: try Size.of(row - 1) }
}

// A rectangle that may have holes. `rows` is false where there's a hole, and has the bottom row
// first.
pub type Board { pub readonly size: Dimensions, rows: List<List<Bool>> }
  claim @rows.size == @size.height and every row in @rows { row.size == @size.width }

pub fn Board.rectangle(size: Dimensions) -> Board {
  claim every square: Square {
    result.has(square) == (square.x < size.width and square.y < size.height)
  }

  Board { size, rows: List.filled(size.height, List.filled(size.width, true)) }
}

pub fn Board.has(self, square: Square) -> Bool {
  square.x < @size.width and square.y < @size.height and @rows[square.y][square.x]
}

pub type BadDrawing = empty | unknown_mark(line: Int) | uneven(line: Int)

// Reads a line for each row, from the top down, with . for a square and # for a hole. Spaces and
// blank lines are ignored.
pub fn parse_drawing(text: Str) -> Board {
  var rows = List<List<Bool>>()
  for index, line in text.lines() {
    row = parse_row(line) else fail BadDrawing.unknown_mark(index + 1)
    if row.is_empty() { continue }
    if rows.first() is some(top) and top.size != row.size { fail BadDrawing.uneven(index + 1) }
    rows.push(row)
  }

  width = rows.first()?.size else fail BadDrawing.empty
  rows.reverse()
  Board { size: Dimensions { width, height: rows.size }, rows }
}

fn parse_row(line: Str) -> List<Bool>? {
  var row = List<Bool>()
  for mark in line.bytes {
    match mark {
      '.' => row.push(true)
      '#' => row.push(false)
      ' ' | '\t' => {}
      else => return none
    }
  }

  row
}
