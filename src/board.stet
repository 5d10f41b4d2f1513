// Finite boards, and their squares.
import ./picture { is_letters, rank_of }
import ./piece { Vector }
import ./reach { Point, point }
import ./spacing { Spacing, has_marks, is_row, is_spaced_like }

part proofs/board

pub type Side = Int where 1 <= it <= Size.max_items()
pub data Dimensions { width: Side, height: Side } where width <= Size.max_items() / height

// Reads a width and a height, as in "10x8". No list could hold more squares than this accepts.
pub fn parse_dimensions(text: Str) -> Dimensions? {
  claim terminates
  claim never panics
  claim every size: Dimensions {
    (result == size)
      == (piece.spells(text, 'x', Vector { x: size.width, y: size.height })
        and size.width * size.height <= 1 << 48)
  }

  sides = try piece.parse_vector(text, 'x')
  (width, height) = (try Side.of(sides.x), try Side.of(sides.y))
  if width > Size.max_items() / height { return none }
  Dimensions { width, height }
}

// A column and a row, counted from 0 at the bottom left. It's written as in chess, so that's a1.
pub data Square { x: Size, y: Size }

// The text is the letters of the square's column, and then the number of its row.
pub spec fn Square.is_named(self, text: [u8]) -> Bool {
  at = text.find_where(byte => byte is not 'a'..='z') else return false
  rank_of(text[..at]) == @x + 1 and text[at..].parse_digits(10) == @y + 1
}

Square is Shown {
  fn text(self) -> Text {
    claim @is_named(result)

    "{picture.letters(@x)}{@y + 1}"
  }
}

// Squares go by rows from the bottom, and from left to right in each.
pub spec fn Square.is_before(self, other: Square) -> Bool {
  @y < other.y or (@y == other.y and @x < other.x)
}

// No square is there twice, either.
pub spec fn are_in_order(squares: [Square]) -> Bool {
  every j in 0..squares.size {
    every i in 0..j { squares[i].is_before(squares[j]) }
  }
}

// Claims use this, and not the code's `offset_to`, so that they check that too.
pub spec fn offset_between(from: Square, to: Square) -> Point {
  point(to.x - from.x, to.y - from.y)
}

pub fn Square.offset_to(self, end: Square) -> Vector { Vector { x: end.x - @x, y: end.y - @y } }

pub fn parse_square(text: Str) -> Square? {
  claim terminates
  claim never panics
  claim every square: Square { (result == square) == square.is_named(text) }

  letter_count = try text.bytes.find_where(byte => byte is not 'a'..='z')
  var column = 0
  for done, letter in text.bytes[..letter_count] {
    invariant column == rank_of(text.bytes[..done])

    proof rank_grows(text.bytes[..letter_count], done + 1)
    column = try (try column.checked_mul(26)).checked_add(letter - 'a' + 1)
  }

  row = try text.bytes[letter_count..].parse_digits(10)
  if column == 0 or row == 0 { return none }
  Square { x: try Size.of(column - 1), y: try Size.of(row - 1) }
}

// A rectangle that may have holes. Only a board that was drawn has `drawn` rows. They're false
// where there's a hole, and the bottom one comes first. A cylinder has its left and right edges
// joined.
pub type Board {
  pub readonly size: Dimensions,
  pub readonly is_cylinder: Bool = false,
  drawn: List<List<Bool>>?,
}
  claim if @drawn is some(rows) {
    rows.size == @size.height and every row in rows { row.size == @size.width }
  }

// A size can be far larger than the machine's memory, so it mustn't take any.
pub fn Board.rectangle(size: Dimensions) -> Board {
  claim never allocates
  claim not result.is_cylinder
  claim every square: Square {
    result.has(square) == (square.x < size.width and square.y < size.height)
  }

  Board { size, drawn: none }
}

pub fn Board.join_edges(edit self) {
  claim @is_cylinder and @size == old @size
  claim every square: Square { @has(square) == (old self).has(square) }

  @is_cylinder = true
}

pub fn Board.has(self, square: Square) -> Bool {
  if square.x >= @size.width or square.y >= @size.height { return false }
  rows = @drawn else return true
  rows[square.y][square.x]
}

// Returns the squares that aren't holes, by rows from the bottom.
pub fn Board.squares(self) -> List<Square> {
  claim never panics
  claim every square: Square { result.has(square) == @has(square) }
  claim are_in_order(result)

  var squares = List<Square>()
  for y in 0..@size.height {
    for x in 0..@size.width {
      invariant every square: Square {
        squares.has(square) == (@has(square) and square.is_before(Square { x, y }))
      }

      if @has(Square { x, y }) { squares.push(Square { x, y }) }
    }
  }

  squares
}

// Lines are counted from 1, blank ones included.
pub type BadDrawing = empty | at_line(line: Int, Fault)
pub type Fault = unknown_mark | wrong_length | uneven_spacing | blank_between_rows

spec fn marks_of(line: [u8]) -> [u8] { line.filter(mark => mark != ' ' and mark != '\t') }

// The marks of each line that has any, from the top down.
spec fn drawn_rows(lines: [Str]) -> [[u8]] {
  claim (result.size > 0) == any line in lines { has_marks(line) }

  last = lines.last() else return []
  above = drawn_rows(lines[..lines.size - 1])
  if marks_of(last).size == 0 { above } else { above + [marks_of(last)] }
}

spec fn has_known_marks(row: [u8]) -> Bool {
  every mark in row { mark == '.' or mark == '#' }
}

spec fn is_well_drawn(rows: [[u8]]) -> Bool {
  every row in rows { has_known_marks(row) and row.size == rows[0].size }
}

spec fn is_row_of(row: [Bool], marks: [u8]) -> Bool {
  row.size == marks.size and every x in 0..row.size { row[x] == (marks[x] == '.') }
}

// A blank line is out of place between two rows, and a row if it isn't spaced like the top one.
spec fn is_out_of_place(lines: [Str], at: Int) -> Bool {
  top = lines.find_where(line => has_marks(line)) else return false
  line = lines.get(at) else return false
  if has_marks(line) { return not is_spaced_like(line, lines[top]) }
  top < at and any below in at..lines.size { has_marks(lines[below]) }
}

// The drawing's first `count` lines are well drawn and evenly spaced.
spec fn is_faultless(lines: [Str], count: Int) -> Bool {
  0 <= count <= lines.size
    and is_well_drawn(drawn_rows(lines[..count]))
    and every at in 0..count { not is_out_of_place(lines, at) }
}

// Reads a line for each row, from the top down, with . for a square and # for a hole. Even spacing
// is ignored, and so are blank lines before and after the rows.
pub fn parse_drawing(text: Str) -> Board {
  claim terminates
  claim never panics
  spec drawn = drawn_rows(text.lines())
  claim succeeds == (drawn.size > 0 and is_faultless(text.lines(), text.lines().size))
  claim if fails :empty { drawn.size == 0 }
  claim if fails :at_line(line, _) {
    is_faultless(text.lines(), line - 1)
      and not is_faultless(text.lines(), line)
      and line <= text.lines().size
  }

  claim if succeeds {
    result.size.width == drawn[0].size
      and result.size.height == drawn.size
      and not result.is_cylinder
  }

  claim if succeeds {
    every square: Square {
      result.has(square)
        == (square.y < drawn.size and drawn[drawn.size - 1 - square.y].get(square.x) == '.')
    }
  }

  var rows = List<List<Bool>>()
  lines = text.lines()
  top = lines.find_where(line => is_row(line)) else fail BadDrawing.empty
  bottom = lines.find_last_where(line => is_row(line)) else fail BadDrawing.empty
  pattern = Spacing.of(lines[top])
  for index, line in lines {
    invariant is_faultless(lines, index) and rows.size == drawn_rows(lines[..index]).size
    invariant every y, row in rows { is_row_of(row, drawn_rows(lines[..index])[y]) }

    proof drawing_grows(lines, index + 1)
    row = parse_row(line) else fail BadDrawing.at_line(index + 1, :unknown_mark)
    if row.is_empty() {
      if top < index < bottom { fail BadDrawing.at_line(index + 1, :blank_between_rows) }
      continue
    }

    if rows.first() is some(first) and first.size != row.size {
      fail BadDrawing.at_line(index + 1, :wrong_length)
    }

    prove is_out_of_place(lines, index) == not is_spaced_like(line, lines[top])
    if not pattern.fits(line) { fail BadDrawing.at_line(index + 1, :uneven_spacing) }
    rows.push(row)
  }

  width = rows[0].size
  proof {
    lines_fit_text(text)
    rows_fit_lines(lines)
    prove width * rows.size <= text.size
  }

  rows.reverse()
  Board { size: Dimensions { width, height: rows.size }, drawn: rows }
}

fn parse_row(line: Str) -> List<Bool>? {
  claim (result is not none) == has_known_marks(marks_of(line))
  claim if result is some(row) { is_row_of(row, marks_of(line)) }

  var row = List<Bool>()
  for done, mark in line.bytes {
    invariant has_known_marks(marks_of(line.bytes[..done]))
      and is_row_of(row, marks_of(line.bytes[..done]))

    match mark {
      '.' => row.push(true)
      '#' => row.push(false)
      ' ' | '\t' => {}
      else => return none
    }
  }

  row
}
