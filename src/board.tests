expect parse_dimensions("10x8") == Dimensions { width: 10, height: 8 }
expect parse_dimensions(each("8", "8x", "0x8", "8x-1", "8x8x8", "4294967296x4294967296")) is none

expect parse_square("a1") == Square { x: 0, y: 0 }
expect parse_square("ab12") == Square { x: 27, y: 11 }

expect parse_square(each("", "a", "1", "a0", "a-1", "a1b", "A1", "é1", "zzzzzzzzzzzzzzzzzzzz1"))
  is none

test "a printed square reads back" (square: Square) { expect parse_square("{square}") == square }

test "a drawing has its top row first" {
  board = parse_drawing(each("#..\n..#", "\n# . .\r\n\r\n . .\t#\r\n"))
  expect board.size == Dimensions { width: 3, height: 2 }
  expect board.has(Square { x: 0, y: 0 }) and board.has(Square { x: 2, y: 1 })
  expect not board.has(Square { x: 0, y: 1 }) and not board.has(Square { x: 2, y: 0 })
  expect not board.has(Square { x: 3, y: 1 }) and not board.has(Square { x: 1, y: 2 })
}

expect parse_drawing(each("", " \n\n")) fails :empty
expect parse_drawing("..\n\n.x") fails :unknown_mark(3)
expect parse_drawing("..\n...") fails :uneven(2)
