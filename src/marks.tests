// These cover parts of nine tiles.
type Near = Int where 0 <= it < 20

test "marks agree with a plain map" (steps: List<(Near, Near, Mark)>) {
  corner = each(0, (1 << 48) - 21)
  var marks = Marks.new(), plain = Map<Square, Mark>()
  for (x, y, mark) in steps {
    square = Square { x: corner + x, y: corner + y }
    marks.set(square, mark)
    plain[square] = mark
  }

  for x in corner..corner + 20 {
    for y in corner..corner + 20 {
      expect marks.get(Square { x, y }) == plain.get(Square { x, y })
    }
  }
}
