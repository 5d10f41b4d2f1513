// The classes of a finite board, which no route leaves. A flat board has those of the endless
// board, and a cylinder may have fewer.
import ./board { Board, Square, offset_between }
import ./lattice { Lattice, has_difference }
import ./piece { Vector }
import ./reach { Point, point }
import ./routes { Walk, are_connected, is_jump, is_route }
import ./rules

// A lap of a cylinder leaves a piece where it was. So its classes are those of a piece that can
// also make that lap as a jump, and its endless board is a cylinder with no top or bottom.
pub spec fn with_lap(jumps: [Vector], board: Board) -> [Vector] {
  if board.is_cylinder { jumps + [Vector { x: board.size.width, y: 0 }] } else { jumps }
}

// Returns the offsets that keep a piece in its class on this board.
pub fn lattice_on(jumps: [Vector], board: Board) -> Lattice {
  claim result.describes(with_lap(jumps, board))

  if not board.is_cylinder { return Lattice.of(jumps) }
  Lattice.of(jumps + [Vector { x: board.size.width, y: 0 }])
}

// If there's a divisibility reason, the board has no route, so `route` needn't search.
pub proof fn obstacle_leaves_no_route(jumps: [Vector], board: Board, start: Square, end: Square) {
  claim if rules.obstacle(lattice_on(jumps, board), start.offset_to(end)) is not none {
    every walk: Walk { not is_route(jumps, board, start, end, walk.squares) }
  }

  if are_connected(jumps, board, start, end) {
    route_stays_in_class(jumps, lattice_on(jumps, board), board, start, end)
  }
}

pub proof fn route_stays_in_class(
  jumps: [Vector],
  lattice: Lattice,
  board: Board,
  start: Square,
  end: Square,
) {
  require lattice.describes(with_lap(jumps, board)), are_connected(jumps, board, start, end)
  claim lattice.has(offset_between(start, end))

  prove every walk: Walk {
    if is_route(jumps, board, start, end, walk.squares) { lattice.has(offset_between(start, end)) }
  } by {
    walk_stays_in_class(jumps, lattice, board, walk.squares, walk.squares.size - 1)
  }
}

proof fn walk_stays_in_class(
  jumps: [Vector],
  lattice: Lattice,
  board: Board,
  squares: [Square],
  at: Int,
) {
  require lattice.describes(with_lap(jumps, board)), 0 <= at < squares.size
  require every i in 1..squares.size { is_jump(jumps, board, squares[i - 1], squares[i]) }
  claim lattice.has(offset_between(squares[0], squares[at]))

  if at > 0 {
    walk_stays_in_class(jumps, lattice, board, squares, at - 1)
    spec (first, from, to) = (squares[0], squares[at - 1], squares[at])
    jump_stays_in_class(jumps, lattice, board, to, from)
    has_difference(lattice, offset_between(first, from), offset_between(to, from))
  }
}

// A jump moves a piece by its own vector, less some number of laps.
proof fn jump_stays_in_class(
  jumps: [Vector],
  lattice: Lattice,
  board: Board,
  from: Square,
  to: Square,
) {
  require lattice.describes(with_lap(jumps, board)), is_jump(jumps, board, from, to)
  claim lattice.has(offset_between(from, to))

  prove every i in 0..jumps.size {
    lattice.has(point(jumps[i].x, jumps[i].y)) and lattice.has(point(-jumps[i].x, -jumps[i].y))
  } by {
    reach.jump_is_reached(with_lap(jumps, board), i)
    has_difference(lattice, point(0, 0), point(jumps[i].x, jumps[i].y))
  }

  if board.is_cylinder {
    prove every jump in jumps {
      if (to.x - (from.x + jump.x)) % board.size.width == 0 and to.y == from.y + jump.y {
        lattice.has(offset_between(from, to))
      }
    } by {
      laps_stay_in_class(jumps, lattice, board, point(jump.x, jump.y), to.x - from.x)
    }

    prove every jump in jumps {
      if (to.x - (from.x - jump.x)) % board.size.width == 0 and to.y == from.y - jump.y {
        lattice.has(offset_between(from, to))
      }
    } by {
      laps_stay_in_class(jumps, lattice, board, point(-jump.x, -jump.y), to.x - from.x)
    }
  }
}

proof fn laps_stay_in_class(
  jumps: [Vector],
  lattice: Lattice,
  board: Board,
  offset: Point,
  x: Int,
) {
  require board.is_cylinder, lattice.describes(with_lap(jumps, board))
  require lattice.has(offset), (x - offset.x) % board.size.width == 0
  claim lattice.has(point(x, offset.y))

  spec lap = Vector { x: board.size.width, y: 0 }
  reach.start_is_reached(jumps)
  reach.reach_extends(jumps, lap, point(0, 0), (offset.x - x) / board.size.width)
  has_difference(lattice, offset, point(offset.x - x, 0))
}
