// Says of each square of a finite board whether the piece gets there, and if not, what stops it.
import ./board { Board, Square }
import ./lattice { Lattice }
import ./piece { Vector }
import ./routes { Distances }
import ./rules

pub type Status =
  | reached(distance: Size)
  | cut_off      // The endless board has a route, but this one doesn't.
  | other_class  // No board has a route.
  | hole

// Returns a list for each row, from the bottom up.
pub fn of(jumps: [Vector], board: Board, start: Square) -> List<List<Status>> {
  require board.has(start)

  lattice = Lattice.of(jumps)
  distances = routes.distances_from(jumps, board, start)
  List.filled_by(board.size.height, y => List.filled_by(board.size.width, x => {
    status_of(Square { x, y }, board, start, lattice, distances)
  }))
}

fn status_of(
  square: Square,
  board: Board,
  start: Square,
  lattice: Lattice,
  distances: Distances,
) -> Status {
  if not board.has(square) { return :hole }
  if distances.to(square) is some(distance) { return :reached(distance) }
  if rules.obstacle(lattice, start.offset_to(square)) is none { :cut_off } else { :other_class }
}
