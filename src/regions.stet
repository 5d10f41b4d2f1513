// Splits a finite board into regions, each of which is all the squares that the piece can travel
// between.
import ./board { Board, Square }
import ./classes
import ./lattice { Lattice }
import ./piece { Vector }
import ./routes

// The board is searched once from each square, so it may have no more than this, holes included.
pub const max_squares = 10_000

// A region's squares, by rows from the bottom.
pub type Region = List<Square> where it.size > 0

// Returns the regions in the order of their first squares.
pub fn of(jumps: [Vector], board: Board) -> List<Region> {
  var found = List<Region>(), left = board.squares()
  while left.first() is some(start) {
    distances = routes.distances_from(jumps, board, start)
    found.push(left.filter(square => distances.to(square) is not none))
    left.retain(square => distances.to(square) is none)
  }

  found
}

// Returns the number of the square's region, or none for a hole.
pub fn number_at(regions: [Region], square: Square) -> Size? {
  regions.find_where(region => region.has(square))
}

// A shortest route's ends, and how many jumps it takes.
pub data Trip { start: Square, end: Square, length: Size }

// Of trips that tie, this returns the one with the first start, and then the first end.
pub fn longest_trip(jumps: [Vector], board: Board, region: Region) -> Trip {
  var longest = Trip { start: region[0], end: region[0], length: 0 }
  for start in region {
    distances = routes.distances_from(jumps, board, start)
    for end in region {
      length = distances.to(end) else panic("a region's squares all reach each other")
      if length > longest.length { longest = Trip { start, end, length } }
    }
  }

  longest
}

// Returns, for each region, the number of the earliest one in its class, which may be its own.
pub fn earliest_in_class(jumps: [Vector], board: Board, regions: [Region]) -> List<Size> {
  rows = classes.coloring(Lattice.of(jumps), board.size).rows
  colors = regions.map(region => rows[region[0].y][region[0].x])
  colors.map(color => colors.find(color) else panic("each color is in its own list"))
}

// Each class that has a square on the board has just one earliest region.
pub fn class_count(earliest: [Size]) -> Size { Set.of(earliest).size }
