import random
import ./board { Dimensions }
import ./distances { distances_from }
import ./model { Short, Sketch, SmallPiece, Words, is_one_jump, slow_distances }
import ./piece
import ./test_boards { board_of, cylinder }

fn expect_shortest_routes(jumps: [Vector], board: Board, squares: [Square], start: Square) {
  steps = if board.is_cylinder { model.round_the_join(jumps, board.size.width) } else { jumps }
  expected = slow_distances(steps, squares, start)
  for end in squares {
    found = shortest_route(jumps, board, start, end)
    expect found.map(route => route.size - 1) == expected.get(end)
    expect shortest_route(jumps, board, end, start)?.size == found?.size
    route = found else continue
    expect route.first() == start and route.last() == end
    expect route.all(square => squares.has(square))
    for at in 1..route.size { expect is_one_jump(steps, route[at - 1], route[at]) }
  }
}

test "routes are legal, and as short as a slow search finds" (
  pairs: SmallPiece,
  width: Short,
  height: Short,
  pick: u8,
) {
  squares = List.filled_by(width * height, at => Square { x: at % width, y: at / width })
  board = Board.rectangle(Dimensions { width, height })
  expect_shortest_routes(model.vectors(pairs), board, squares, squares[Int(pick) % squares.size])
}

test "routes never land in a hole" (pairs: SmallPiece, holes: List<u8>, pick: u8) {
  sketch = Sketch { shape: :small(6, 5), holes, pick }
  expect_shortest_routes(model.vectors(pairs), board_of(sketch), sketch.squares(), sketch.start())
}

test "a jump that is far longer than the board is never made" {
  jumps = piece.parse_jumps(["9223372036854775807:1", "1,0"])
  board = Board.rectangle(Dimensions { width: 3, height: 3 })
  expect shortest_route(jumps, board, Square { x: 1, y: 1 }, Square { x: 2, y: 1 })?.size == 2
  expect shortest_route(jumps, board, Square { x: 1, y: 1 }, Square { x: 1, y: 2 }) is none
}

test "routes on a cylinder are legal, and as short as a slow search finds" (
  words: Words,
  sketch: Sketch,
) {
  board = board_of(sketch, wraps: true)
  expect_shortest_routes(model.jumps_of(words), board, sketch.squares(), sketch.start())
}

test "a jump of any length goes round a cylinder, both ways" {
  (width, x) = (each(1..8), each(1, 2, 5, 6, 7, 15, Int.max_value(), -Int.max_value()))
  squares = List.filled_by(width * 3, at => Square { x: at % width, y: at / width })
  board = cylinder(Board.rectangle(Dimensions { width, height: 3 }))
  for start in squares {
    for y in 0..=1 {
      expect_shortest_routes([Vector { x, y }], board, squares, start)
    }
  }
}

// Three small jumps from either end stay inside 32x32, so no more of a board matters. These boards
// are too large to search, or to keep anything for each of their rows or columns.
test "a short route is the same however far the board goes on" (
  pairs: SmallPiece,
  x: Short,
  y: Short,
  pick: u8,
) {
  (width, height) = each((1 << 43, 32), (32, 1 << 43))
  (jumps, start) = (model.vectors(pairs), Square { x, y })
  small = Board.rectangle(Dimensions { width: 32, height: 32 })
  distances = distances_from(jumps, small, start)
  ends = List
    .filled_by(32 * 32, at => Square { x: at % 32, y: at / 32 })
    .filter(square => distances.to(square) is some(distance) and distance <= 3)
  end = ends[Int(pick) % ends.size]
  expect shortest_route(jumps, Board.rectangle(Dimensions { width, height }), start, end)
    == shortest_route(jumps, small, start, end)
}

// Three small jumps go no more than 12 squares, so from either end they stay inside 49x49. The
// route is moved to a drawn place, on boards too large to keep anything for each row or column.
test "a short route is the same wherever it lies" (
  pairs: SmallPiece,
  right: Size,
  up: Size,
  pick: u8,
) {
  (width, height) = each((1 << 42, 49), (49, 1 << 42), (1 << 24, 1 << 24))
  (jumps, start) = (model.vectors(pairs), Square { x: 24, y: 24 })
  small = Board.rectangle(Dimensions { width: 49, height: 49 })
  distances = distances_from(jumps, small, start)
  ends = small.squares().filter(square => distances.to(square) is some(distance) and distance <= 3)
  route =
    shortest_route(jumps, small, start, ends[Int(pick) % ends.size]) else panic("it was reached")

  // Drawn numbers tend to be small, so these count back from the far corner.
  (x, y) = (width - 49 - right % (width - 48), height - 49 - up % (height - 48))
  moved = route.map(square => Square { x: square.x + x, y: square.y + y })
  large = Board.rectangle(Dimensions { width, height })
  expect shortest_route(jumps, large, moved[0], moved[moved.size - 1]) == moved
}

test "a short route crosses the join of a cylinder that's too wide to keep a row of" {
  (width, x) = (each(1_000_000_000_000, (1 << 46) - 1, 1 << 46), each(-1, Int.max_value()))
  board = cylinder(Board.rectangle(Dimensions { width, height: 4 }))
  jumps = [Vector { x, y: 1 }, Vector { x: 1, y: 0 }]
  route = List.filled_by(4, y => Square { x: y * x.floor_mod(width) % width, y })
  expect shortest_route(jumps, board, route[0], route[3]) == route
  expect shortest_route(jumps, board, route[3], route[0]) == route.reversed()
}

// Long jumps that are drawn at random seldom land on the same square. In each case, millions of
// squares are as near to one end as the other is, but only thousands are half as far.
test "a short route is found though the piece has many ways to go" (seed: u32, wraps: Bool) {
  (jump_count, length) = each((10_000, 2), (200, 3), (80, 4), (8, 10))
  var rng = random.new(seed), walk: List<Square> = [Square { x: 1 << 23, y: 1 << 23 }]
  jumps = List.filled_by(jump_count, _ => Vector { x: rng.below(99_999), y: rng.below(99_999) })
  for at in 0..length {
    jump = jumps[rng.below(jump_count)]
    walk.push(Square { x: walk[at].x + jump.x, y: walk[at].y + jump.y })
  }

  flat = Board.rectangle(Dimensions { width: 1 << 24, height: 1 << 24 })
  board = if wraps { cylinder(flat) } else { flat }
  route = shortest_route(jumps, board, walk[0], walk[length]) else panic("the walk is a route")
  expect route.first() == walk.first() and route.last() == walk.last() and route.size <= walk.size
  for at in 1..route.size { expect is_one_jump(jumps, route[at - 1], route[at]) }
  expect shortest_route(jumps, board, walk[length], walk[0])?.size == route.size
}

// Tries each square in a corner that's shut in, against each that isn't. A small jump goes at most
// 4, so a region that keeps that far from where the small board stops is whole on the large one.
fn expect_shut_in_ends(jumps: [Vector], size: Dimensions) {
  small = Board.rectangle(Dimensions { width: min(size.width, 12), height: min(size.height, 12) })
  regions = model.slow_regions(jumps, small.squares())
  far_corner = Square { x: size.width - 1, y: size.height - 1 }
  others = regions.map(region => region[0]) + [far_corner]
  large = Board.rectangle(size)
  for region in regions.filter(region => region.all(square => max(square.x, square.y) < 8)) {
    for start in region {
      for end in others.filter(square => not region.has(square)) {
        expect shortest_route(jumps, large, start, end) is none
        expect shortest_route(jumps, large, end, start) is none
      }
    }
  }
}

test "an end that's shut in is cut off, however far the other could go" (
  pairs: SmallPiece,
  side: Short,
) {
  (width, height) = each((1 << 43, Int(side)), (Int(side), 1 << 43), (1 << 24, 1 << 24))
  expect_shut_in_ends(model.vectors(pairs), Dimensions { width, height })
}

// From b3 the piece has two ways to go, and both soon stop. From d4 it has one at a time, for ever.
test "an end that's shut in is cut off, even if the other's way is narrower" {
  jumps = [Vector { x: 1, y: 1 }, Vector { x: 4, y: 3 }]
  board = Board.rectangle(Dimensions { width: 1 << 43, height: 4 })
  (b3, d4) = (Square { x: 1, y: 2 }, Square { x: 3, y: 3 })
  expect shortest_route(jumps, board, b3, d4) is none
    and shortest_route(jumps, board, d4, b3) is none
}
