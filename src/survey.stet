// Says of each square of a finite board whether the piece gets there, and if not, what stops it.
import ./board { Board, Square }
import ./lattice { Lattice }
import ./piece { Vector }
import ./reach { can_reach, point }
import ./routes { Distances, is_fewest }
import ./rules

pub type Status =
  | reached(distance: Size)
  | cut_off      // The endless board has a route, but this one doesn't.
  | other_class  // No board has a route.
  | hole

spec fn Status.is_true_of(
  self,
  jumps: [Vector],
  board: Board,
  start: Square,
  square: Square,
) -> Bool {
  is_in_class = can_reach(jumps, point(square.x - start.x, square.y - start.y))
  has_no_route = is_fewest(jumps, board, start, square, none)
  match self {
    :reached(distance) => is_fewest(jumps, board, start, square, distance)
    :cut_off => board.has(square) and has_no_route and is_in_class
    :other_class => board.has(square) and has_no_route and not is_in_class
    :hole => not board.has(square)
  }
}

// Returns a list for each row, from the bottom up.
pub fn of(jumps: [Vector], board: Board, start: Square) -> List<List<Status>> {
  require board.has(start)
  claim result.size == board.size.height and every row in result { row.size == board.size.width }
  claim every y, row in result {
    every x, status in row { status.is_true_of(jumps, board, start, Square { x, y }) }
  }

  lattice = Lattice.of(jumps)
  distances = routes.distances_from(jumps, board, start)
  List.filled_by(board.size.height, y => List.filled_by(board.size.width, x => {
    status_of(Square { x, y }, board, start, lattice, distances)
  }))
}

fn status_of(
  square: Square,
  board: Board,
  start: Square,
  lattice: Lattice,
  distances: Distances,
) -> Status {
  if not board.has(square) { return :hole }
  if distances.to(square) is some(distance) { return :reached(distance) }
  if rules.obstacle(lattice, start.offset_to(square)) is none { :cut_off } else { :other_class }
}
