part of search

spec fn Search.has_true_marks(self) -> Bool {
  every square: Square {
    match @distances.to(square) {
      some(d) => @marks.get(square) is some(mark) and mark == d % 3
      none => @marks.get(square) is none
    }
  }
}

// The distances are right as far as they go, though the last step may have stopped partway.
spec fn Search.is_sound(self, jumps: [Vector], board: Board) -> Bool {
  @has_true_marks()
    and @distances.is_traceable(jumps, board, @origin)
    and @distances.is_smooth_below(jumps, board, @depth - 1)
    and (every square in @frontier { @distances.to(square) == @depth })
    and every square: Square {
      if @distances.to(square) is some(d) { d <= @depth }
    }
}

// The last step was finished, so the frontier has every square that's `depth` jumps away. Each step
// has taken a square of its own, so the search ends.
spec fn Search.has_full_frontier(self, jumps: [Vector], board: Board) -> Bool {
  @is_sound(jumps, board)
    and @distances.is_searched_to(jumps, board, @frontier, @depth)
    and @distances.fits(board.size)
    and @depth + min(@frontier.size, 1) <= @distances.known_count()
}

spec fn are_apart(one: Marks, other: Marks) -> Bool {
  every square: Square { one.get(square) is none or other.get(square) is none }
}

// The search is one jump deeper than before, and its frontier has just the squares that it has
// marked since.
spec fn Search.is_after(self, jumps: [Vector], board: Board, before: Search) -> Bool {
  @origin == before.origin
    and @depth == before.depth + 1
    and @has_true_marks()
    and @distances.fits(board.size)
    and @distances.known_count() == before.distances.known_count() + @frontier.size
    and @distances.adds(before.distances, @frontier, @depth)
    and are_past(jumps, board, before.frontier, @frontier)
}

proof fn widening_is_sound(jumps: [Vector], board: Board, before: Search, after: Search) {
  require before.has_full_frontier(jumps, board), before.frontier.size > 0
  require after.is_after(jumps, board, before)
  claim after.is_sound(jumps, board)
  claim if every square in before.frontier { after.distances.surrounds(jumps, board, square) } {
    after.has_full_frontier(jumps, board)
  }

  advancing_is_sound(
    jumps, board, before.origin, before.distances, before.frontier, before.depth, after.distances,
    after.frontier,
  )
}

// If the other search had found the square any sooner, it would have gone on to the one before it.
proof fn meeting_is_on_frontier(
  jumps: [Vector],
  board: Board,
  search: Search,
  other: Search,
  square: Square,
  met: Square,
) {
  require search.has_full_frontier(jumps, board), other.has_full_frontier(jumps, board)
  require are_apart(search.marks, other.marks), search.frontier.has(square)
  require is_jump(jumps, board, square, met), other.marks.get(met) is not none
  claim other.frontier.has(met)

  jump_reverses(jumps, board, square, met)
}

// A neighbor's distance is one of three in a row, so its mark tells which.
proof fn mark_tells_way_back(
  jumps: [Vector],
  board: Board,
  search: Search,
  square: Square,
  left: Int,
) {
  require search.is_sound(jumps, board), 0 <= left < search.depth
  require search.distances.to(square) is some(d) and d == left + 1
  claim any next: Square {
    board.has(next) and is_jump(jumps, board, square, next) and search.marks.get(next) == left % 3
  }

  claim every next: Square {
    if board.has(next)
        and is_jump(jumps, board, square, next)
        and search.marks.get(next) == left % 3 {
      search.distances.to(next) is some(d) and d == left
    }
  }

  prove search.distances.has_neighbor_at(jumps, board, square, left)
  prove every next: Square {
    is_jump(jumps, board, next, square) == is_jump(jumps, board, square, next)
  } by {
    jump_reverses(jumps, board, next, square)
  }
}

// A route of no more jumps than both depths would have a square that both searches had marked.
proof fn no_short_route(jumps: [Vector], board: Board, outward: Search, inward: Search) {
  require outward.has_full_frontier(jumps, board), inward.has_full_frontier(jumps, board)
  require are_apart(outward.marks, inward.marks)
  claim every walk: Walk {
    if is_route(jumps, board, outward.origin, inward.origin, walk.squares) {
      walk.squares.size > outward.depth + inward.depth + 1
    }
  } by {
    spec last = walk.squares.size - 1
    spec at = min(outward.depth, last)
    if last - at <= inward.depth {
      grows_slowly(jumps, board, outward.origin, outward.distances, walk.squares, at)
      grows_slowly(jumps, board, inward.origin, inward.distances, walk.squares, last - at)
    }
  }
}

// A search whose frontier is empty has marked every square that its origin has a route to.
proof fn no_route_if_spent(jumps: [Vector], board: Board, outward: Search, inward: Search) {
  require outward.has_full_frontier(jumps, board), inward.has_full_frontier(jumps, board)
  require are_apart(outward.marks, inward.marks)
  require outward.frontier.size == 0 or inward.frontier.size == 0
  claim every walk: Walk {
    not is_route(jumps, board, outward.origin, inward.origin, walk.squares)
  } by {
    if is_route(jumps, board, outward.origin, inward.origin, walk.squares) {
      spec last = walk.squares.size - 1
      if outward.frontier.size == 0 {
        grows_slowly(jumps, board, outward.origin, outward.distances, walk.squares, last)
      } else {
        grows_slowly(jumps, board, inward.origin, inward.distances, walk.squares, last)
      }
    }
  }
}

proof fn halves_join(
  jumps: [Vector],
  board: Board,
  start: Square,
  met: Square,
  end: Square,
  first: [Square],
  second: [Square],
) {
  require is_route(jumps, board, met, start, first), is_route(jumps, board, met, end, second)
  claim is_route(jumps, board, start, end, first.reversed() + second[1..])
}
