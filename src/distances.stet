// Finds the fewest jumps from one square to every other square of a board.
import ./board { Board, Dimensions, Square }
import ./piece { Vector }
import ./routes { Walk, are_connected, has_route, is_fewest, is_jump, is_route, neighbors }

part proofs/distances

// The fewest jumps from one square to each of the others.
pub type Distances { rows: List<List<Size?>> }

// Returns none if the square can't be reached.
pub fn Distances.to(self, square: Square) -> Size? { try (try @rows.get(square.y)).get(square.x) }

pub fn Distances.unknown(size: Dimensions) -> Distances {
  claim every square: Square { result.to(square) is none }
  claim result.fits(size)

  Distances { rows: List.filled(size.height, List<Size?>.filled(size.width, none)) }
}

fn Distances.set(edit self, square: Square, distance: Size) {
  proved require square.y < @rows.size, square.x < @rows[square.y].size
  claim every other: Square {
    @to(other) == if other == square { some(distance) } else { (old self).to(other) }
  }

  claim every size: Dimensions { @fits(size) == (old self).fits(size) }
  claim if (old self).to(square) is none { @known_count() == (old self).known_count() + 1 }

  @rows[square.y][square.x] = distance
}

// Searches the whole board breadth first, one distance at a time.
pub fn distances_from(jumps: [Vector], board: Board, start: Square) -> Distances {
  require board.has(start)
  claim every end: Square { is_fewest(jumps, board, start, end, result.to(end)) }
  claim every end: Square {
    (result.to(end) is not none) == are_connected(jumps, board, start, end)
  }

  claim terminates
  claim never panics

  var distances = Distances.unknown(board.size)
  distances.set(start, 0)
  var frontier: List<Square> = [start], distance: Size = 0
  while not frontier.is_empty() {
    // No distance is too small, since each can be traced back to the start.
    invariant distances.is_traceable(jumps, board, start)

    // None is too large, since every jump from behind the frontier has been tried.
    invariant distances.is_searched_to(jumps, board, frontier, distance)

    // Each distance takes a square of its own, so the search ends.
    invariant distances.fits(board.size)
    invariant distance + min(frontier.size, 1) <= distances.known_count()
    decreases Size.max_items() - distance

    proof known_count_fits(distances, board.size)
    spec (before, passed) = (distances, frontier)
    frontier = advance(edit distances, jumps, board, frontier, distance)
    proof advancing_is_sound(jumps, board, start, before, passed, distance, distances, frontier)
    distance += 1
  }

  proof complete_is_fewest(jumps, board, start, distances)
  distances
}

// Sets the distance of each new square that's one jump past the frontier, and returns those
// squares. The frontier is `distance` away.
fn advance(
  edit distances: Distances,
  jumps: [Vector],
  board: Board,
  frontier: [Square],
  distance: Size,
) -> List<Square> {
  proved require distances.fits(board.size), distance < Size.max_items()
  claim never panics
  claim distances.fits(board.size)
  claim distances.known_count() == (old distances).known_count() + result.size
  claim distances.adds(old distances, result, distance + 1)
  claim are_past(jumps, board, frontier, result)
  claim every square in frontier { distances.surrounds(jumps, board, square) }

  var found = List<Square>()
  for done, square in frontier {
    around = neighbors(jumps, board, square)
    for tried, next in around {
      invariant distances.adds(old distances, found, distance + 1)
      invariant are_past(jumps, board, frontier, found)
      invariant every earlier in frontier[..done] { distances.surrounds(jumps, board, earlier) }
      invariant every earlier in around[..tried] { distances.to(earlier) is not none }

      if distances.to(next) is none {
        distances.set(next, distance + 1)
        found.push(next)
      }
    }
  }

  found
}
