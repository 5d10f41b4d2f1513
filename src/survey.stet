// Says of each square of a finite board whether the piece gets there, and if not, what stops it.
import ./board { Board, Square, offset_between }
import ./distances { Distances, distances_from }
import ./lattice { Lattice, has_difference, has_mix }
import ./piece { Vector }
import ./reach { Point, can_reach, point }
import ./routes { Walk, are_connected, is_fewest, is_jump, is_route }
import ./rules

pub type Status =
  | reached(distance: Size)
  | cut_off      // The endless board has a route, but this one doesn't.
  | other_class  // Nor does the endless board have one.
  | hole

// A lap of a cylinder leaves a piece where it was. So its classes are those of a piece that can
// also make that lap as a jump, and its endless board is a cylinder with no top or bottom.
pub spec fn with_lap(jumps: [Vector], board: Board) -> [Vector] {
  if board.is_cylinder { jumps + [Vector { x: board.size.width, y: 0 }] } else { jumps }
}

// Returns the offsets that keep a piece in its class on this board.
pub fn lattice_on(jumps: [Vector], board: Board) -> Lattice {
  claim result.describes(with_lap(jumps, board))

  if not board.is_cylinder { return Lattice.of(jumps) }
  Lattice.of(jumps + [Vector { x: board.size.width, y: 0 }])
}

spec fn Status.is_true_of(
  self,
  jumps: [Vector],
  board: Board,
  start: Square,
  square: Square,
) -> Bool {
  is_in_class = can_reach(with_lap(jumps, board), offset_between(start, square))
  has_no_route = is_fewest(jumps, board, start, square, none)
  match self {
    :reached(distance) => is_fewest(jumps, board, start, square, distance)
    :cut_off => board.has(square) and has_no_route and is_in_class
    :other_class => board.has(square) and has_no_route and not is_in_class
    :hole => not board.has(square)
  }
}

// Returns a list for each row, from the bottom up.
pub fn of(jumps: [Vector], board: Board, start: Square) -> List<List<Status>> {
  require board.has(start)
  claim result.size == board.size.height and every row in result { row.size == board.size.width }
  claim every y, row in result {
    every x, status in row { status.is_true_of(jumps, board, start, Square { x, y }) }
  }

  lattice = lattice_on(jumps, board)
  distances = distances_from(jumps, board, start)
  List.filled_by(board.size.height, y => List.filled_by(board.size.width, x => {
    status_of(Square { x, y }, board, start, lattice, distances)
  }))
}

fn status_of(
  square: Square,
  board: Board,
  start: Square,
  lattice: Lattice,
  distances: Distances,
) -> Status {
  if not board.has(square) { return :hole }
  if distances.to(square) is some(distance) { return :reached(distance) }
  if rules.obstacle(lattice, start.offset_to(square)) is none { :cut_off } else { :other_class }
}

// What a map says below its picture. `cut_off` is in order, by rows from the bottom.
pub data Totals { reached: Size, farthest: Size, other_classes: Size, cut_off: List<Square> }

spec fn count_in(rows: [List<Status>], is_counted: fn(Status) -> Bool) -> Int {
  rows.sum(row => row.count(is_counted))
}

spec fn status_at(rows: [List<Status>], square: Square) -> Status? {
  (try rows.get(square.y)).get(square.x)
}

pub fn totals(rows: [List<Status>]) -> Totals {
  proved require rows.sum(row => row.size) <= Size.max_items()
  claim never panics
  claim result.reached == count_in(rows, status => status is :reached(_))
  claim result.other_classes == count_in(rows, status => status is :other_class)
  claim result.cut_off.size == count_in(rows, status => status is :cut_off)
  claim every square: Square {
    result.cut_off.has(square) == (status_at(rows, square) == :cut_off)
  }

  claim every row in rows {
    every status in row {
      if status is :reached(distance) { distance <= result.farthest }
    }
  }

  claim result.farthest == 0 or any row in rows { row.has(:reached(result.farthest)) }

  var reached = 0, farthest = 0, other_classes = 0, cut_off = List<Square>()
  for y, row in rows {
    invariant reached + other_classes <= rows[..y].sum(earlier => earlier.size)
    invariant every square: Square {
      cut_off.has(square) == (square.y < y and status_at(rows, square) == :cut_off)
    }

    for x, status in row {
      invariant reached + other_classes <= rows[..y].sum(earlier => earlier.size) + x
      invariant every square: Square {
        cut_off.has(square)
          == ((square.y < y or (square.y == y and square.x < x))
            and status_at(rows, square) == :cut_off)
      }

      match status {
        :reached(distance) => {
          reached += 1
          farthest = max(farthest, distance)
        }
        :cut_off => cut_off.push(Square { x, y })
        :other_class => other_classes += 1
        :hole => {}
      }
    }
  }

  Totals { reached, farthest, other_classes, cut_off }
}

// If there's a divisibility reason, the board has no route, so `route` needn't search.
pub proof fn obstacle_leaves_no_route(jumps: [Vector], board: Board, start: Square, end: Square) {
  claim if rules.obstacle(lattice_on(jumps, board), start.offset_to(end)) is not none {
    every walk: Walk { not is_route(jumps, board, start, end, walk.squares) }
  }

  prove every walk: Walk {
    if is_route(jumps, board, start, end, walk.squares) {
      lattice_on(jumps, board).has(offset_between(start, end))
    }
  } by {
    walk_stays_in_class(jumps, lattice_on(jumps, board), board, walk.squares, walk.squares.size - 1)
  }
}

pub proof fn route_stays_in_class(
  jumps: [Vector],
  lattice: Lattice,
  board: Board,
  start: Square,
  end: Square,
) {
  require lattice.describes(with_lap(jumps, board)), are_connected(jumps, board, start, end)
  claim lattice.has(offset_between(start, end))

  prove every walk: Walk {
    if is_route(jumps, board, start, end, walk.squares) { lattice.has(offset_between(start, end)) }
  } by {
    walk_stays_in_class(jumps, lattice, board, walk.squares, walk.squares.size - 1)
  }
}

proof fn walk_stays_in_class(
  jumps: [Vector],
  lattice: Lattice,
  board: Board,
  squares: [Square],
  at: Int,
) {
  require lattice.describes(with_lap(jumps, board)), 0 <= at < squares.size
  require every i in 1..squares.size { is_jump(jumps, board, squares[i - 1], squares[i]) }
  claim lattice.has(offset_between(squares[0], squares[at]))

  if at > 0 {
    walk_stays_in_class(jumps, lattice, board, squares, at - 1)
    spec (first, from, to) = (squares[0], squares[at - 1], squares[at])
    jump_stays_in_class(jumps, lattice, board, to, from)
    has_difference(lattice, offset_between(first, from), offset_between(to, from))
  }
}

// A jump moves a piece by its own vector, less some number of laps.
proof fn jump_stays_in_class(
  jumps: [Vector],
  lattice: Lattice,
  board: Board,
  from: Square,
  to: Square,
) {
  require lattice.describes(with_lap(jumps, board)), is_jump(jumps, board, from, to)
  claim lattice.has(offset_between(from, to))

  prove every i in 0..jumps.size {
    lattice.has(point(jumps[i].x, jumps[i].y)) and lattice.has(point(-jumps[i].x, -jumps[i].y))
  } by {
    reach.jump_is_reached(with_lap(jumps, board), i)
    has_difference(lattice, point(0, 0), point(jumps[i].x, jumps[i].y))
  }

  if board.is_cylinder {
    prove every jump in jumps {
      if (to.x - (from.x + jump.x)) % board.size.width == 0 and to.y == from.y + jump.y {
        lattice.has(offset_between(from, to))
      }
    } by {
      laps_stay_in_class(jumps, lattice, board, point(jump.x, jump.y), to.x - from.x)
    }

    prove every jump in jumps {
      if (to.x - (from.x - jump.x)) % board.size.width == 0 and to.y == from.y - jump.y {
        lattice.has(offset_between(from, to))
      }
    } by {
      laps_stay_in_class(jumps, lattice, board, point(-jump.x, -jump.y), to.x - from.x)
    }
  }
}

proof fn laps_stay_in_class(
  jumps: [Vector],
  lattice: Lattice,
  board: Board,
  offset: Point,
  x: Int,
) {
  require board.is_cylinder, lattice.describes(with_lap(jumps, board))
  require lattice.has(offset), (x - offset.x) % board.size.width == 0
  claim lattice.has(point(x, offset.y))

  spec lap = Vector { x: board.size.width, y: 0 }
  reach.start_is_reached(jumps)
  reach.reach_extends(jumps, lap, point(0, 0), (offset.x - x) / board.size.width)
  has_difference(lattice, offset, point(offset.x - x, 0))
}
