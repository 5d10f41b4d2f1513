import ./model { SmallPiece }
import ./piece

fn basis_of(words: [Text]) -> Text {
  lattice = Lattice.of(piece.parse_jumps(words))
  "{lattice.period},0 {lattice.shift},{lattice.rise}"
}

test "well-known pieces" {
  expect basis_of(["knight"]) == "1,0 0,1"
  expect basis_of(["camel"]) == "2,0 1,1"
  expect basis_of(["ferz"]) == "2,0 1,1"
  expect basis_of(["dabbaba"]) == "2,0 0,2"
  expect basis_of(["alfil"]) == "4,0 2,2"
}

test "pieces that keep to a line, or stay where they are" {
  expect basis_of(["4,-6", "-6,9"]) == "0,0 -2,3"
  expect basis_of(["-6,0", "10,0"]) == "2,0 0,0"
  expect basis_of(["0,0"]) == "0,0 0,0"
  expect basis_of([]) == "0,0 0,0"
}

test "a basis may outgrow 64 bits" {
  expect basis_of(["9223372036854775807,1", "-1,9223372036854775807"])
    == "85070591730234615847396907784232501250,0 9223372036854775807,1"
}

test "the order and the direction of the jumps don't matter" (jumps: List<Vector>) {
  expect Lattice.of(jumps.reversed().map(jump => jump.reversed())) == Lattice.of(jumps)
}

test "a new jump changes the basis only if it was out of reach" (pairs: SmallPiece) {
  jumps = model.vectors(pairs)
  lattice = Lattice.of(jumps)
  reached = model.flood(jumps)
  for square in model.nearby_squares() {
    expect (lattice.with_jump(square) == lattice) == reached.has(square)
  }
}

test "two jumps leave as many classes as their parallelogram has area" (a: Vector, b: Vector) {
  area = Integer.from_i128(i128(a.x) * b.y - i128(a.y) * b.x).abs()
  expect Lattice.of([a, b]).class_count() == if area.is_zero() { none } else { some(area) }
}
