// Finds the leaps that would each join all the regions of a finite board.
import ./board { Board, Dimensions }
import ./piece { Vector, mirror_images }
import ./routes

// Returns each leap M:N as the vector M,N, by M² + N² and then by M. The board has to have several
// regions, or else any leap at all would do.
pub fn joining(jumps: [Vector], board: Board) -> List<Vector> {
  that_fit(board.size)
    .filter(leap => is_one_region(jumps + mirror_images(leap), board))
    .sorted_by(leap => (leap.x * leap.x + leap.y * leap.y, leap.x))
}

// No other leap could both start and land on a board of this size.
fn that_fit(size: Dimensions) -> List<Vector> {
  var leaps = List<Vector>()
  for m in 0..min(size.width, size.height) {
    for n in m..max(size.width, size.height) { leaps.push(Vector { x: m, y: n }) }
  }

  leaps
}

fn is_one_region(jumps: [Vector], board: Board) -> Bool {
  squares = board.squares()
  start = squares.first() else return false
  distances = routes.distances_from(jumps, board, start)
  squares.all(square => distances.to(square) is not none)
}
