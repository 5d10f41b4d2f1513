part of routes

pub proof fn route_extends(
  jumps: [Vector],
  board: Board,
  start: Square,
  end: Square,
  next: Square,
  length: Int,
) {
  require has_route(jumps, board, start, end, length),
    board.has(next),
    is_jump(jumps, board, end, next)
  claim has_route(jumps, board, start, next, length + 1)

  prove every walk: Walk {
    if is_route(jumps, board, start, end, walk.squares) and walk.squares.size == length + 1 {
      has_route(jumps, board, start, next, length + 1)
    }
  } by {
    spec longer = Walk { squares: walk.squares + [next] }
    prove is_route(jumps, board, start, next, longer.squares)
  }
}

pub proof fn jump_reverses(jumps: [Vector], board: Board, from: Square, to: Square) {
  claim is_jump(jumps, board, from, to) == is_jump(jumps, board, to, from)
}

proof fn route_reverses(jumps: [Vector], board: Board, start: Square, end: Square) {
  claim if are_connected(jumps, board, start, end) { are_connected(jumps, board, end, start) }
  claim every walk: Walk {
    if is_route(jumps, board, start, end, walk.squares) {
      has_route(jumps, board, end, start, walk.squares.size - 1)
    }
  }

  prove every walk: Walk {
    if is_route(jumps, board, start, end, walk.squares) {
      has_route(jumps, board, end, start, walk.squares.size - 1)
    }
  } by {
    spec back = Walk { squares: walk.squares.reversed() }
    prove is_route(jumps, board, end, start, back.squares)
  }
}

proof fn routes_join(jumps: [Vector], board: Board, start: Square, stop: Square, end: Square) {
  claim if are_connected(jumps, board, start, stop) and are_connected(jumps, board, stop, end) {
    are_connected(jumps, board, start, end)
  }

  prove every first: Walk {
    every second: Walk {
      if is_route(jumps, board, start, stop, first.squares)
          and is_route(jumps, board, stop, end, second.squares) {
        are_connected(jumps, board, start, end)
      }
    }
  } by {
    spec both = Walk { squares: first.squares + second.squares[1..] }
    prove is_route(jumps, board, start, end, both.squares)
  }
}
