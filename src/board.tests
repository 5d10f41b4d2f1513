expect parse_dimensions("10x8") == Dimensions { width: 10, height: 8 }
expect parse_dimensions(each("8", "8x", "0x8", "8x-1", "8x8x8", "4294967296x4294967296")) is none

expect parse_square("a1") == Square { x: 0, y: 0 }
expect parse_square("ab12") == Square { x: 27, y: 11 }

expect parse_square(each("", "a", "1", "a0", "a-1", "a1b", "A1", "é1", "zzzzzzzzzzzzzzzzzzzz1"))
  is none

test "a printed square reads back" (square: Square) { expect parse_square("{square}") == square }
