// Splits a finite board into regions, each of which is all the squares that the piece can travel
// between.
import ./board { Board, Square }
import ./piece { Vector }
import ./routes

// The board is searched once from each square, so it may have no more than this, holes included.
pub const max_squares = 10_000

// A region's squares, by rows from the bottom.
pub type Region = List<Square> where it.size > 0

// Returns the regions in the order of their first squares.
pub fn of(jumps: [Vector], board: Board) -> List<Region> {
  var found = List<Region>(), left = board.squares()
  while left.first() is some(start) {
    distances = routes.distances_from(jumps, board, start)
    found.push(left.filter(square => distances.to(square) is not none))
    left.retain(square => distances.to(square) is none)
  }

  found
}

// Returns the number of the square's region, or none for a hole.
pub fn number_at(regions: [Region], square: Square) -> Size? {
  regions.find_where(region => region.has(square))
}
