// Says of each square of a finite board whether the piece gets there, and if not, what stops it.
import ./board { Board, Square, offset_between }
import ./board_classes { lattice_on, with_lap }
import ./distances { Distances, distances_from }
import ./lattice { Lattice }
import ./piece { Vector }
import ./reach { can_reach }
import ./routes { is_fewest }
import ./rules

pub type Status =
  | reached(distance: Size)
  | cut_off      // The endless board has a route, but this one doesn't.
  | other_class  // Nor does the endless board have one.
  | hole

spec fn Status.is_true_of(
  self,
  jumps: [Vector],
  board: Board,
  start: Square,
  square: Square,
) -> Bool {
  is_in_class = can_reach(with_lap(jumps, board), offset_between(start, square))
  has_no_route = is_fewest(jumps, board, start, square, none)
  match self {
    :reached(distance) => is_fewest(jumps, board, start, square, distance)
    :cut_off => board.has(square) and has_no_route and is_in_class
    :other_class => board.has(square) and has_no_route and not is_in_class
    :hole => not board.has(square)
  }
}

// Returns a list for each row, from the bottom up.
pub fn of(jumps: [Vector], board: Board, start: Square) -> List<List<Status>> {
  require board.has(start)
  claim result.size == board.size.height and every row in result { row.size == board.size.width }
  claim every y, row in result {
    every x, status in row { status.is_true_of(jumps, board, start, Square { x, y }) }
  }

  lattice = lattice_on(jumps, board)
  distances = distances_from(jumps, board, start)
  List.filled_by(board.size.height, y => List.filled_by(board.size.width, x => {
    status_of(Square { x, y }, board, start, lattice, distances)
  }))
}

fn status_of(
  square: Square,
  board: Board,
  start: Square,
  lattice: Lattice,
  distances: Distances,
) -> Status {
  if not board.has(square) { return :hole }
  if distances.to(square) is some(distance) { return :reached(distance) }
  if rules.obstacle(lattice, start.offset_to(square)) is none { :cut_off } else { :other_class }
}

// What a map says below its picture. `cut_off` is in order, by rows from the bottom.
pub data Totals { reached: Size, farthest: Size, other_classes: Size, cut_off: List<Square> }

spec fn count_in(rows: [List<Status>], is_counted: fn(Status) -> Bool) -> Int {
  rows.sum(row => row.count(is_counted))
}

spec fn status_at(rows: [List<Status>], square: Square) -> Status? {
  (try rows.get(square.y)).get(square.x)
}

pub fn totals(rows: [List<Status>]) -> Totals {
  proved require rows.sum(row => row.size) <= Size.max_items()
  claim never panics
  claim result.reached == count_in(rows, status => status is :reached(_))
  claim result.other_classes == count_in(rows, status => status is :other_class)
  claim result.cut_off.size == count_in(rows, status => status is :cut_off)
  claim every square: Square {
    result.cut_off.has(square) == (status_at(rows, square) == :cut_off)
  }

  claim every row in rows {
    every status in row {
      if status is :reached(distance) { distance <= result.farthest }
    }
  }

  claim result.farthest == 0 or any row in rows { row.has(:reached(result.farthest)) }

  var reached = 0, farthest = 0, other_classes = 0, cut_off = List<Square>()
  for y, row in rows {
    invariant reached + other_classes <= rows[..y].sum(earlier => earlier.size)
    invariant every square: Square {
      cut_off.has(square) == (square.y < y and status_at(rows, square) == :cut_off)
    }

    for x, status in row {
      invariant reached + other_classes <= rows[..y].sum(earlier => earlier.size) + x
      invariant every square: Square {
        cut_off.has(square)
          == ((square.y < y or (square.y == y and square.x < x))
            and status_at(rows, square) == :cut_off)
      }

      match status {
        :reached(distance) => {
          reached += 1
          farthest = max(farthest, distance)
        }
        :cut_off => cut_off.push(Square { x, y })
        :other_class => other_classes += 1
        :hole => {}
      }
    }
  }

  Totals { reached, farthest, other_classes, cut_off }
}
