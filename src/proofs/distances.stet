part of distances

// What's `pub` here also serves the proof of search.stet, whose marks stand for distances.

// Proofs can't edit a value, so they call this in place of `set`.
pub fn Distances.with_distance(take self, square: Square, distance: Size) -> Distances {
  proved require square.y < @rows.size, square.x < @rows[square.y].size

  @set(square, distance)
  self
}

pub spec fn Distances.fits(self, size: Dimensions) -> Bool {
  @rows.size == size.height and every row in @rows { row.size == size.width }
}

// How many squares have a distance so far.
pub spec fn Distances.known_count(self) -> Int { known_in(@rows) }

spec fn known_in(rows: [List<Size?>]) -> Int {
  claim result >= 0

  rows.sum(row => row.count(distance => distance is not none))
}

// Only so many squares can have a distance, which is why a search ends.
pub proof fn known_count_fits(distances: Distances, size: Dimensions) {
  require distances.fits(size)
  claim distances.known_count() <= size.width * size.height

  // The prover can do without this step, but the proof that a route's search ends gets much slower.
  known_fit_rows(distances.rows, size.width)
}

proof fn known_fit_rows(rows: [List<Size?>], width: Int) {
  require every row in rows { row.size <= width }
  claim known_in(rows) <= rows.size * width

  if rows.size > 0 { known_fit_rows(rows[..rows.size - 1], width) }
}

// Each square with a distance is on the board, and is the start or is a jump past one that's closer
// by 1.
pub spec fn Distances.is_traceable(self, jumps: [Vector], board: Board, start: Square) -> Bool {
  @to(start) == 0 and every square: Square {
    if @to(square) is some(distance) {
      board.has(square)
        and (distance > 0 or square == start)
        and (distance == 0 or @has_neighbor_at(jumps, board, square, distance - 1))
    }
  }
}

pub spec fn Distances.has_neighbor_at(
  self,
  jumps: [Vector],
  board: Board,
  square: Square,
  distance: Int,
) -> Bool {
  opaque

  any closer: Square {
    is_jump(jumps, board, closer, square) and @to(closer) is some(d) and d == distance
  }
}

// No jump from this square leads to one whose distance is unknown.
pub spec fn Distances.surrounds(self, jumps: [Vector], board: Board, square: Square) -> Bool {
  every next: Square {
    if board.has(next) and is_jump(jumps, board, square, next) { @to(next) is not none }
  }
}

// Every jump from a square that's closer than the limit leads at most 1 farther.
pub spec fn Distances.is_smooth_below(self, jumps: [Vector], board: Board, limit: Int) -> Bool {
  every square: Square {
    every next: Square {
      if @to(square) is some(near)
          and near < limit
          and board.has(next)
          and is_jump(jumps, board, square, next) {
        @to(next) is some(far) and far <= near + 1
      }
    }
  }
}

// The frontier has the farthest squares so far, and only their jumps remain to be tried.
pub spec fn Distances.is_searched_to(
  self,
  jumps: [Vector],
  board: Board,
  frontier: [Square],
  limit: Int,
) -> Bool {
  @is_smooth_below(jumps, board, limit)
    and (every square in frontier { @to(square) is some(distance) and distance == limit })
    and every square: Square {
      if @to(square) is some(distance) { distance < limit or frontier.has(square) }
    }
}

// No jump remains to be tried.
spec fn Distances.is_complete(self, jumps: [Vector], board: Board, start: Square) -> Bool {
  @is_traceable(jumps, board, start) and every square: Square {
    every next: Square {
      if @to(square) is some(near) and board.has(next) and is_jump(jumps, board, square, next) {
        @to(next) is some(far) and far <= near + 1
      }
    }
  }
}

// The found squares had no distance and now have this one, and no others have changed.
pub spec fn Distances.adds(self, before: Distances, found: [Square], distance: Int) -> Bool {
  every square: Square {
    if found.has(square) {
      before.to(square) is none and @to(square) is some(d) and d == distance
    } else {
      @to(square) == before.to(square)
    }
  }
}

pub spec fn are_past(jumps: [Vector], board: Board, frontier: [Square], found: [Square]) -> Bool {
  every next in found {
    board.has(next) and any square in frontier { is_jump(jumps, board, square, next) }
  }
}

// Giving the next distance to squares that are a jump past the frontier keeps the distances true.
// Once all such squares have been found, they're the next frontier.
pub proof fn advancing_is_sound(
  jumps: [Vector],
  board: Board,
  start: Square,
  before: Distances,
  frontier: [Square],
  distance: Int,
  after: Distances,
  found: [Square],
) {
  require distance >= 0
  require before.is_traceable(jumps, board, start),
    before.is_searched_to(jumps, board, frontier, distance)
  require after.adds(before, found, distance + 1), are_past(jumps, board, frontier, found)
  claim after.is_traceable(jumps, board, start)
  claim if every square in frontier { after.surrounds(jumps, board, square) } {
    after.is_searched_to(jumps, board, found, distance + 1)
  }

  prove every square in found { after.has_neighbor_at(jumps, board, square, distance) }
}

// Along any route, from either end, the distance grows by at most 1 with each jump.
pub proof fn grows_slowly(
  jumps: [Vector],
  board: Board,
  start: Square,
  distances: Distances,
  squares: [Square],
  at: Int,
) {
  require distances.to(start) == 0, distances.is_smooth_below(jumps, board, at)
  require 0 <= at < squares.size
  require every square in squares { board.has(square) }
  require every i in 1..squares.size { is_jump(jumps, board, squares[i - 1], squares[i]) }
  claim if squares[0] == start { distances.to(squares[at]) is some(d) and d <= at }
  claim if squares[squares.size - 1] == start {
    distances.to(squares[squares.size - 1 - at]) is some(d) and d <= at
  }

  if at > 0 {
    grows_slowly(jumps, board, start, distances, squares, at - 1)
  }
}

proof fn traces_back(
  jumps: [Vector],
  board: Board,
  start: Square,
  distances: Distances,
  end: Square,
  length: Int,
) {
  require distances.is_traceable(jumps, board, start), distances.to(end) is some(d) and d == length
  decreases length
  claim has_route(jumps, board, start, end, length)

  if length == 0 {
    spec stay = Walk { squares: [start] }
    prove is_route(jumps, board, start, end, stay.squares)
  } else {
    prove distances.has_neighbor_at(jumps, board, end, length - 1)
    prove every closer: Square {
      if is_jump(jumps, board, closer, end)
          and distances.to(closer) is some(d)
          and d == length - 1 {
        has_route(jumps, board, start, end, length)
      }
    } by {
      traces_back(jumps, board, start, distances, closer, length - 1)
      routes.route_extends(jumps, board, start, closer, end, length - 1)
    }
  }
}

proof fn complete_is_fewest(jumps: [Vector], board: Board, start: Square, distances: Distances) {
  require distances.is_complete(jumps, board, start)
  claim every end: Square { is_fewest(jumps, board, start, end, distances.to(end)) } by {
    if distances.to(end) is some(length) {
      traces_back(jumps, board, start, distances, end, length)
    }

    prove every walk: Walk {
      if is_route(jumps, board, start, end, walk.squares) {
        distances.to(end) is some(d) and d < walk.squares.size
      }
    } by {
      grows_slowly(jumps, board, start, distances, walk.squares, walk.squares.size - 1)
    }
  }
}
