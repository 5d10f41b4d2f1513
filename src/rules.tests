import ./model { SmallPiece }

fn small(n: Integer) -> Int { n.to_int() else panic("a small piece has small rules") }

fn keeps(rule: Rule, square: Vector) -> Bool {
  sum = small(rule.x_factor) * square.x + small(rule.y_factor) * square.y
  if rule.modulus.is_zero() { sum == 0 } else { sum % small(rule.modulus) == 0 }
}

test "a square has an obstacle just if a flood misses it" (pairs: SmallPiece) {
  jumps = model.vectors(pairs)
  lattice = Lattice.of(jumps)
  reached = model.flood(jumps)
  for square in model.nearby_squares() {
    found = obstacle(lattice, square)
    expect (found is none) == reached.has(square)
    if found is some(rule) {
      expect jumps.all(jump => keeps(rule, jump)) and not keeps(rule, square)
    }
  }
}

test "a jump of any size can be reached" (jumps: List<Vector>) {
  lattice = Lattice.of(jumps)
  expect jumps.all(jump => obstacle(lattice, jump.reversed()) is none)
}
