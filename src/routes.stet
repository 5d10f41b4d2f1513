// What a jump and a route are on a finite board. Only the square that a jump lands on has to be
// there. distances.stet and search.stet find routes, and make their claims in these terms.
import ./board { Board, Square }
import ./piece { Vector }

part proofs/routes

// The squares that a piece stands on in turn.
pub spec data Walk { squares: List<Square> }

// On a cylinder, columns that are any number of laps apart are the same column.
spec fn is_same_column(board: Board, one: Int, other: Int) -> Bool {
  if board.is_cylinder { (other - one) % board.size.width == 0 } else { one == other }
}

pub spec fn is_jump(jumps: [Vector], board: Board, from: Square, to: Square) -> Bool {
  any jump in jumps {
    (is_same_column(board, from.x + jump.x, to.x) and to.y == from.y + jump.y)
      or (is_same_column(board, from.x - jump.x, to.x) and to.y == from.y - jump.y)
  }
}

// The squares lead from start to end by legal jumps, and are all on the board.
pub spec fn is_route(
  jumps: [Vector],
  board: Board,
  start: Square,
  end: Square,
  squares: [Square],
) -> Bool {
  squares.first() == start
    and squares.last() == end
    and (every square in squares { board.has(square) })
    and every at in 1..squares.size { is_jump(jumps, board, squares[at - 1], squares[at]) }
}

// Some route has just this many jumps.
pub spec fn has_route(
  jumps: [Vector],
  board: Board,
  start: Square,
  end: Square,
  length: Int,
) -> Bool {
  any walk: Walk {
    is_route(jumps, board, start, end, walk.squares) and walk.squares.size == length + 1
  }
}

pub spec fn are_connected(jumps: [Vector], board: Board, start: Square, end: Square) -> Bool {
  opaque

  any walk: Walk { is_route(jumps, board, start, end, walk.squares) }
}

// Some route has this many jumps and none has fewer, or the count is none and there's no route.
pub spec fn is_fewest(
  jumps: [Vector],
  board: Board,
  start: Square,
  end: Square,
  count: Size?,
) -> Bool {
  match count {
    none => every walk: Walk { not is_route(jumps, board, start, end, walk.squares) }
    some(fewest) => (any walk: Walk {
      is_route(jumps, board, start, end, walk.squares) and walk.squares.size == fewest + 1
    })
      and every walk: Walk {
        if is_route(jumps, board, start, end, walk.squares) { walk.squares.size >= fewest + 1 }
      }
  }
}

// Returns the squares of the board that are one jump away.
pub fn neighbors(jumps: [Vector], board: Board, square: Square) -> List<Square> {
  claim every next: Square {
    result.has(next) == (board.has(next) and is_jump(jumps, board, square, next))
  }

  var found = List<Square>()
  found.reserve(2 * jumps.size)
  for jump in jumps {
    if landing(board, square, jump) is some(next) { found.push(next) }
    if landing(board, square, jump.reversed()) is some(next) { found.push(next) }
  }

  found
}

// Returns the square that the jump leads to, or none if that isn't on the board.
pub fn landing(board: Board, square: Square, jump: Vector) -> Square? {
  claim every next: Square {
    (result == next)
      == (board.has(next)
        and is_same_column(board, square.x + jump.x, next.x)
        and next.y == square.y + jump.y)
  }

  // The jump is compared before it's added, since the sum might overflow.
  if not (-square.y <= jump.y < board.size.height - square.y) { return none }
  width = board.size.width
  x = if -square.x <= jump.x < width - square.x {
    square.x + jump.x
  } else if board.is_cylinder {
    (square.x + jump.x.floor_mod(width)) % width
  } else {
    return none
  }

  next = Square { x, y: square.y + jump.y }
  if board.has(next) { next } else { none }
}

// Routes can be reversed and joined, which is why a board falls into regions.
pub proof fn connection_is_shared(jumps: [Vector], board: Board, start: Square) {
  claim are_connected(jumps, board, start, start) == board.has(start)
  claim every one: Square {
    every other: Square {
      if are_connected(jumps, board, start, one) {
        are_connected(jumps, board, one, other) == are_connected(jumps, board, start, other)
          and are_connected(jumps, board, other, one) == are_connected(jumps, board, start, other)
      }
    }
  } by {
    route_reverses(jumps, board, start, one)
    route_reverses(jumps, board, one, other)
    route_reverses(jumps, board, other, one)
    routes_join(jumps, board, start, one, other)
    routes_join(jumps, board, one, start, other)
  }

  spec stay = Walk { squares: [start] }
  prove is_route(jumps, board, start, start, stay.squares) == board.has(start)
}

pub proof fn staying_is_fewest(jumps: [Vector], board: Board, start: Square) {
  require board.has(start)
  claim is_fewest(jumps, board, start, start, 0)

  spec stay = Walk { squares: [start] }
  prove is_route(jumps, board, start, start, stay.squares)
}

// Swapping the ends never changes the fewest jumps, or whether there's a route.
pub proof fn ends_can_be_swapped(
  jumps: [Vector],
  board: Board,
  start: Square,
  end: Square,
  count: Size?,
) {
  claim is_fewest(jumps, board, start, end, count) == is_fewest(jumps, board, end, start, count)

  route_reverses(jumps, board, start, end)
  route_reverses(jumps, board, end, start)
}
