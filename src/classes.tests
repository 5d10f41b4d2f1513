import ./model { Small, SmallPiece }

test "a square shares its class with the squares that a flood reaches" (
  pairs: SmallPiece,
  x: Small,
  y: Small,
) {
  jumps = model.vectors(pairs)
  lattice = Lattice.of(jumps)
  reached = model.flood(jumps)
  home = class_of(lattice, Vector { x, y })
  for offset in model.nearby_squares() {
    square = Vector { x: x + offset.x, y: y + offset.y }
    expect (class_of(lattice, square) == home) == reached.has(offset)
  }
}

test "there are as many classes as the lattice says" (pairs: SmallPiece) {
  lattice = Lattice.of(model.vectors(pairs))
  count = lattice.class_count() else return

  // Two small jumps span an area of 32 at most, so every class has a square here.
  var seen = Set<Class>()
  for x in 0..32 {
    for y in 0..32 { seen.add(class_of(lattice, Vector { x, y })) }
  }

  expect whole(seen.size) == count
}
