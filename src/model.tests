// Slow and obvious answers to test against, which use none of the program's logic.
import ./piece { Vector }

pub type Small = Int where -4 <= it <= 4
pub type SmallPiece = List<(Small, Small)> where it.size <= 4

pub fn vectors(pairs: [(Small, Small)]) -> List<Vector> { pairs.map(((x, y)) => Vector { x, y }) }

// The squares that are at most 4 from 0,0 in each direction.
pub fn nearby_squares() -> List<Vector> {
  var squares = List<Vector>()
  for x in -4..=4 {
    for y in -4..=4 { squares.push(Vector { x, y }) }
  }

  squares
}

// Returns the squares that a small piece reaches from 0,0 without going more than 20 away. That has
// each nearby square that it can reach at all: by Steinitz's lemma, the jumps of a route can be put
// in an order that stays within four jumps of the straight line.
pub fn flood(jumps: [Vector]) -> Set<Vector> {
  var reached = Set.of([Vector { x: 0, y: 0 }]), waiting = reached.keys()
  while waiting.pop() is some(square) {
    for jump in jumps {
      for sign in [1, -1] {
        next = Vector { x: square.x + sign * jump.x, y: square.y + sign * jump.y }
        if max(next.x.abs(), next.y.abs()) <= 20 and not reached.has(next) {
          reached.add(next)
          waiting.push(next)
        }
      }
    }
  }

  reached
}
