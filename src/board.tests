import ./model { Sketch }

expect parse_dimensions("10x8") == Dimensions { width: 10, height: 8 }
expect parse_dimensions(each("8", "8x", "0x8", "8x-1", "8x8x8", "4294967296x4294967296")) is none

expect parse_square("a1") == Square { x: 0, y: 0 }
expect parse_square("ab12") == Square { x: 27, y: 11 }

expect parse_square(each("", "a", "1", "a0", "a-1", "a1b", "A1", "é1", "zzzzzzzzzzzzzzzzzzzz1"))
  is none

test "a printed square reads back" (square: Square) { expect parse_square("{square}") == square }

test "a drawing has its top row first" {
  board = parse_drawing(each("#..\n..#", "\n# . .\r\n\r\n . .\t#\r\n"))
  expect board.size == Dimensions { width: 3, height: 2 }
  expect board.has(Square { x: 0, y: 0 }) and board.has(Square { x: 2, y: 1 })
  expect not board.has(Square { x: 0, y: 1 }) and not board.has(Square { x: 2, y: 0 })
  expect not board.has(Square { x: 3, y: 1 }) and not board.has(Square { x: 1, y: 2 })
}

expect parse_drawing(each("", " \n\n")) fails :empty
expect parse_drawing("..\n\n.x") fails :unknown_mark(3)
expect parse_drawing("..\n...") fails :uneven(2)

test "a drawn board has just the squares of its drawing, however it's spaced" (sketch: Sketch) {
  plain = sketch.drawing()
  spaced = "\u{feff}\n" + plain.replace(".", " .").replace("#", "#\t").replace("\n", "\r\n \n")
  (width, height) = sketch.shape.sides()
  squares = sketch.squares()
  for text in [plain[..], plain.trim_end(), spaced[..]] {
    board = parse_drawing(text)
    expect board.size == Dimensions { width, height }
    for x in 0..=width {
      for y in 0..=height {
        expect board.has(Square { x, y }) == squares.has(Square { x, y })
      }
    }
  }
}

test "a size may have 2^48 squares, and no more" {
  expect parse_dimensions(each("16777216x16777216", "281474976710656x1", "3x93824992236885"))
    is not none
  expect parse_dimensions(each("16777216x16777217", "1x281474976710657", "3x93824992236886"))
    is none
}
