// Finds the fewest jumps on a finite board. Only the square that a jump lands on has to be there.
import ./board { Board, Dimensions, Square }
import ./piece { Vector }

// The fewest jumps from one square to each of the others.
pub type Distances { rows: List<List<Size?>> }

// Returns none if the square can't be reached.
pub fn Distances.to(self, square: Square) -> Size? { try (try @rows.get(square.y)).get(square.x) }

fn Distances.unknown(size: Dimensions) -> Distances {
  Distances { rows: List.filled(size.height, List<Size?>.filled(size.width, none)) }
}

fn Distances.set(edit self, square: Square, distance: Size) { @rows[square.y][square.x] = distance }

// Searches breadth first, one distance at a time.
pub fn distances_from(jumps: [Vector], board: Board, start: Square) -> Distances {
  require board.has(start)

  var distances = Distances.unknown(board.size)
  distances.set(start, 0)
  var frontier: List<Square> = [start], distance: Size = 0
  while not frontier.is_empty() {
    frontier = advance(edit distances, jumps, board, frontier, distance)
    distance += 1
  }

  distances
}

// Marks and returns the new squares that are one jump past the frontier, which is `distance` away.
fn advance(
  edit distances: Distances,
  jumps: [Vector],
  board: Board,
  frontier: [Square],
  distance: Size,
) -> List<Square> {
  var found = List<Square>()
  for square in frontier {
    for next in neighbors(jumps, board, square) {
      if distances.to(next) is none {
        distances.set(next, distance + 1)
        found.push(next)
      }
    }
  }

  found
}

// Returns the squares of a shortest route, with both of its ends, or none if there's no route.
pub fn shortest(jumps: [Vector], board: Board, start: Square, end: Square) -> List<Square>? {
  require board.has(start), board.has(end)

  // Jumps are reversible, so a search from the end says which way is downhill from the start.
  distances = distances_from(jumps, board, end)
  length = try distances.to(start)
  var route: List<Square> = [start], square = start
  for left in reverse 0..length {
    square = neighbors(jumps, board, square).first_where(next => distances.to(next) == left)
      else panic("each square was found from one that's a jump closer")
    route.push(square)
  }

  route
}

// Returns the squares of the board that are one jump away.
fn neighbors(jumps: [Vector], board: Board, square: Square) -> List<Square> {
  var found = List<Square>()
  for jump in jumps {
    if landing(board, square, jump) is some(next) { found.push(next) }
    if landing(board, square, jump.reversed()) is some(next) { found.push(next) }
  }

  found
}

fn landing(board: Board, square: Square, jump: Vector) -> Square? {
  // The jump is compared before it's added, since the sum might overflow.
  if not (-square.x <= jump.x < board.size.width - square.x) { return none }
  if not (-square.y <= jump.y < board.size.height - square.y) { return none }
  next = Square { x: square.x + jump.x, y: square.y + jump.y }
  if board.has(next) { next } else { none }
}
