import ./model { Sketch }

expect parse_dimensions("10x8") == Dimensions { width: 10, height: 8 }
expect parse_dimensions(each("8", "8x", "0x8", "8x-1", "8x8x8", "4294967296x4294967296")) is none

expect parse_square("a1") == Square { x: 0, y: 0 }
expect parse_square("ab12") == Square { x: 27, y: 11 }

expect parse_square(each("", "a", "1", "a0", "a-1", "a1b", "A1", "é1", "zzzzzzzzzzzzzzzzzzzz1"))
  is none

test "a printed square reads back" (square: Square) { expect parse_square("{square}") == square }

test "a drawing has its top row first" {
  board = parse_drawing(each("#..\n..#", "\n # . .\r\n . . #\t\r\n\r\n"))
  expect board.size == Dimensions { width: 3, height: 2 }
  expect board.has(Square { x: 0, y: 0 }) and board.has(Square { x: 2, y: 1 })
  expect not board.has(Square { x: 0, y: 1 }) and not board.has(Square { x: 2, y: 0 })
  expect not board.has(Square { x: 3, y: 1 }) and not board.has(Square { x: 1, y: 2 })
}

expect parse_drawing(each("", " \n\n")) fails :empty
expect parse_drawing("\n..\n.x") fails :at_line(3, :unknown_mark)
expect parse_drawing("..\n...") fails :at_line(2, :wrong_length)
expect parse_drawing("..\n\n.x") fails :at_line(2, :blank_between_rows)
expect parse_drawing("\n# . .\r\n\r\n . .\t#\r\n") fails :at_line(3, :blank_between_rows)

expect parse_drawing(
  each(". .\n.\t.", ". .\n..", "..\n. .", " .\n\t.", ".\n .", " .\n.")
) fails :at_line(2, :uneven_spacing)

table Space | bytes: Str {
  nothing   | ""
  one       | " "
  two       | "  "
  tab       | "\t"
  both      | " \t"
}

// An even way to space a drawing.
data Style { indent: Space, gap: Space, end: Space, is_from_windows: Bool }

fn Style.apply(self, plain: Str) -> Text {
  line_end = if @is_from_windows { "\r\n" } else { "\n" }
  blank = "{@end.bytes}{line_end}"
  rows = plain.lines().map(row => row.char_list().map(mark => "{mark}").join(@gap.bytes))
  blank + rows.map(row => "{@indent.bytes}{row}{blank}").join("") + blank
}

test "an evenly spaced drawing has just the squares that were drawn" (
  sketch: Sketch,
  style: Style,
) {
  plain = sketch.drawing()
  spaced = "\u{feff}" + style.apply(plain)
  (width, height) = sketch.shape.sides()
  squares = sketch.squares()
  for text in [plain[..], plain.trim_end(), spaced[..]] {
    board = parse_drawing(text)
    expect board.size == Dimensions { width, height }
    for x in 0..=width {
      for y in 0..=height {
        expect board.has(Square { x, y }) == squares.has(Square { x, y })
      }
    }
  }
}

fn expect_verdict_of_model(text: Str) {
  if text.is_blank() {
    expect parse_drawing(text) fails :empty
  } else if model.first_line_at_fault(text) is some(wanted) {
    expect parse_drawing(text) fails :at_line(line, _) and line == wanted
  } else {
    rows = text.lines().map(line => line.words().list().join("")).filter(row => row != "")
    expect parse_drawing(text) == parse_drawing(rows.join("\n"))
  }
}

test "every short drawing is accepted, or refused at its first fault" {
  var texts: List<Text> = [""]
  for _ in 0..7 {
    texts = texts.flat_map(text => [".", " ", "\t", "\n"].map(more => text + more))
    for text in texts { expect_verdict_of_model(text) }
  }
}

table Stray | bytes: Str {
  space     | " "
  tab       | "\t"
  line_end  | "\n"
  hole      | "#"
  letter    | "o"
}

type Strays = List<(u8, Stray)> where it.size <= 3

test "a drawing with strays in it is accepted, or refused at its first fault" (
  sketch: Sketch,
  style: Style,
  strays: Strays,
) {
  var text = style.apply(sketch.drawing())
  for (at, stray) in strays { text.insert(Int(at) % text.size, stray.bytes) }
  expect_verdict_of_model(text)
}

test "a size may have 2^48 squares, and no more" {
  expect parse_dimensions(each("16777216x16777216", "281474976710656x1", "3x93824992236885"))
    is not none
  expect parse_dimensions(each("16777216x16777217", "1x281474976710657", "3x93824992236886"))
    is none
}
