// Splits a finite board into regions, each of which is all the squares that the piece can travel
// between.
import ./board { Board, Square, are_in_order, offset_between }
import ./board_classes { route_stays_in_class }
import ./classes
import ./distances { distances_from }
import ./lattice { Lattice, has_difference }
import ./piece { Vector }
import ./reach { can_reach }
import ./routes { are_connected, is_fewest }

part proofs/regions

// The board is searched once from each square, so it may have no more than this, holes included.
pub const max_squares = 10_000

// A region's squares, by rows from the bottom.
pub type Region = List<Square> where it.size > 0

// The squares are on the board, in order, and are just those that any one of them has a route to.
pub spec fn is_region(jumps: [Vector], board: Board, squares: [Square]) -> Bool {
  are_in_order(squares) and every start in squares {
    board.has(start)
      and every end: Square { squares.has(end) == are_connected(jumps, board, start, end) }
  }
}

// These are all the board's regions, each listed once, in the order of their first squares.
pub spec fn is_split(jumps: [Vector], board: Board, regions: [Region]) -> Bool {
  (every region in regions { is_region(jumps, board, region) })
    and (every square: Square {
      board.has(square) == any region in regions { region.has(square) }
    })
    and every j in 0..regions.size {
      every i in 0..j { regions[i][0].is_before(regions[j][0]) }
    }
}

// The board has a square, and a route from each of its squares to every other.
pub spec fn is_one_region(jumps: [Vector], board: Board) -> Bool {
  (any square: Square { board.has(square) }) and every start: Square {
    every end: Square {
      if board.has(start) and board.has(end) { are_connected(jumps, board, start, end) }
    }
  }
}

pub fn of(jumps: [Vector], board: Board) -> List<Region> {
  claim is_split(jumps, board, result)
  claim (result.size == 1) == is_one_region(jumps, board) by {
    one_region_is_listed_alone(jumps, board, result)
  }

  claim terminates
  claim never panics

  var found = List<Region>(), left = board.squares()
  while left.first() is some(start) {
    invariant are_in_order(left) and found.size + left.size <= Size.max_items()
    invariant every region in found { is_region(jumps, board, region) }
    invariant every square: Square {
      left.has(square) == (board.has(square) and not any region in found { region.has(square) })
    }

    invariant every region in found {
      every square in left { region[0].is_before(square) }
    }

    decreases left.size

    distances = distances_from(jumps, board, start)
    proof routes.connection_is_shared(jumps, board, start)
    found.push(left.filter(square => distances.to(square) is not none))
    left.retain(square => distances.to(square) is none)
  }

  found
}

// Returns the number of the square's region, or none for a hole.
pub fn number_at(regions: [Region], square: Square) -> Size? {
  regions.find_where(region => region.has(square))
}

// Just the holes have no number, and two squares have the same one exactly when there's a route
// between them.
pub proof fn numbers_are_exact(
  jumps: [Vector],
  board: Board,
  regions: [Region],
  one: Square,
  other: Square,
) {
  require is_split(jumps, board, regions)
  claim (number_at(regions, one) is not none) == board.has(one)
  claim if board.has(one) {
    (number_at(regions, one) == number_at(regions, other))
      == are_connected(jumps, board, one, other)
  }
}

// A shortest route's ends, and how many jumps it takes.
pub data Trip { start: Square, end: Square, length: Size }

// The trip is longer than a shortest route between these two squares, or else it's as long and its
// own ends come no later.
spec fn Trip.beats(self, jumps: [Vector], board: Board, start: Square, end: Square) -> Bool {
  opaque

  comes_later = start.is_before(@start) or (start == @start and end.is_before(@end))
  any length: Size {
    is_fewest(jumps, board, start, end, length)
      and (length < @length or (length == @length and not comes_later))
  }
}

// Of trips that tie, this returns the one with the first start, and then the first end.
pub fn longest_trip(jumps: [Vector], board: Board, region: Region) -> Trip {
  proved require is_region(jumps, board, region)
  claim region.has(result.start) and region.has(result.end)
  claim is_fewest(jumps, board, result.start, result.end, result.length)
  claim every start in region {
    every end in region { result.beats(jumps, board, start, end) }
  }

  claim (result.length == 0) == (region.size == 1)
  claim terminates
  claim never panics

  var longest = Trip { start: region[0], end: region[0], length: 0 }
  proof routes.staying_is_fewest(jumps, board, region[0])
  for i, start in region {
    // No trip from an earlier start is better.
    invariant every from in region[..i] {
      every to in region { longest.beats(jumps, board, from, to) }
    }

    distances = distances_from(jumps, board, start)
    for j, end in region {
      // The trip so far is a real one, and its ends have been passed, so it wins a tie.
      invariant is_fewest(jumps, board, longest.start, longest.end, longest.length)
      invariant (longest.start == region[0] and longest.end == region[0])
        or region[..i].has(longest.start)
        or (longest.start == start and region[..j].has(longest.end))
      invariant every from in region[..i] {
        every to in region { longest.beats(jumps, board, from, to) }
      }

      invariant every to in region[..j] { longest.beats(jumps, board, start, to) }

      length = distances.to(end) else panic("a region's squares all reach each other")
      if length > longest.length { longest = Trip { start, end, length } }
    }
  }

  longest
}

spec fn share_class(jumps: [Vector], one: Square, other: Square) -> Bool {
  can_reach(jumps, offset_between(one, other))
}

// Two regions have the same number exactly when their squares are in the same class, and it's the
// number of the earliest region to have it.
pub spec fn are_earliest(jumps: [Vector], regions: [Region], numbers: [Size]) -> Bool {
  numbers.size == regions.size
    and (every at, number in numbers { number <= at and numbers[number] == number })
    and every i, region in regions {
      every j, other_region in regions {
        every one in region {
          every other in other_region {
            (numbers[i] == numbers[j]) == share_class(jumps, one, other)
          }
        }
      }
    }
}

// Returns, for each region, the number of the earliest one in its class, which may be its own.
pub fn earliest_in_class(jumps: [Vector], board: Board, regions: [Region]) -> List<Size> {
  proved require not board.is_cylinder, is_split(jumps, board, regions)
  claim are_earliest(jumps, regions, result)

  lattice = Lattice.of(jumps)
  rows = classes.coloring(lattice, board.size).rows
  colors = regions.map(region => rows[region[0].y][region[0].x])
  proof classes_go_by_firsts(jumps, lattice, board, regions)
  colors.map(color => colors.find(color) else panic("each color is in its own list"))
}

// Each class that has a square on the board has just one earliest region.
pub fn class_count(earliest: [Size]) -> Size { Set.of(earliest).size }

// Some squares of a finite board.
pub spec data Sample { squares: List<Square> }

spec fn Sample.has_each_class_once(self, jumps: [Vector], board: Board) -> Bool {
  (every one in @squares { board.has(one) })
    and (every j in 0..@squares.size {
      every i in 0..j { not share_class(jumps, @squares[i], @squares[j]) }
    })
    and every square: Square {
      if board.has(square) {
        any one in @squares { share_class(jumps, one, square) }
      }
    }
}

// The count is the size of a sample that has one square of each class on the board.
pub proof fn class_count_is_exact(
  jumps: [Vector],
  board: Board,
  regions: [Region],
  earliest: [Size],
) {
  require is_split(jumps, board, regions), are_earliest(jumps, regions, earliest)
  claim if class_count(earliest) returns count {
    any sample: Sample {
      sample.has_each_class_once(jumps, board) and sample.squares.size == count
    }
  }

  if Set.of(earliest) returns numbers {
    firsts_are_a_sample(jumps, board, regions, earliest, numbers.keys())
  }
}
