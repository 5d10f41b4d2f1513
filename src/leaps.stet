// Finds the leaps that would each join all the regions of a finite board.
import ./board { Board, Dimensions, Square }
import ./distances { distances_from }
import ./piece { Vector, mirror_images }
import ./regions { is_one_region }
import ./routes { is_jump }

spec fn is_listed_before(one: Vector, other: Vector) -> Bool {
  (length, other_length) = (one.x * one.x + one.y * one.y, other.x * other.x + other.y * other.y)
  length < other_length or (length == other_length and one.x < other.x)
}

// Returns each leap M:N as the vector M,N, by M² + N² and then by M.
pub fn joining(jumps: [Vector], board: Board) -> List<Vector> {
  proved require not board.is_cylinder

  // On a board that's one region already, any leap at all would do.
  proved require not is_one_region(jumps, board)
  proved require board.size.width * board.size.height <= regions.max_squares
  claim every leap: Vector {
    result.has(leap)
      == (0 <= leap.x <= leap.y and is_one_region(jumps + mirror_images(leap), board))
  } by {
    if 0 <= leap.x <= leap.y and not fits(leap, board.size) {
      long_leap_is_useless(jumps, board, leap)
    }
  }

  claim every j in 0..result.size {
    every i in 0..j { is_listed_before(result[i], result[j]) }
  } by {
    prove result[i] != result[j]
    prove fits(result[i], board.size) and fits(result[j], board.size)
  }

  claim terminates
  claim never panics

  that_fit(board.size)
    .filter(leap => reaches_every_square(jumps + mirror_images(leap), board))
    .sorted_by(leap => (leap.x * leap.x + leap.y * leap.y, leap.x))
}

// No other leap could both start and land on a board of this size.
spec fn fits(leap: Vector, size: Dimensions) -> Bool {
  0 <= leap.x <= leap.y
    and leap.x < min(size.width, size.height)
    and leap.y < max(size.width, size.height)
}

fn that_fit(size: Dimensions) -> List<Vector> {
  claim every leap: Vector { result.has(leap) == fits(leap, size) }
  claim result.all_distinct(leap => leap)

  var leaps = List<Vector>()
  for m in 0..min(size.width, size.height) {
    for n in m..max(size.width, size.height) {
      invariant every leap: Vector {
        leaps.has(leap) == (fits(leap, size) and (leap.x < m or (leap.x == m and leap.y < n)))
      }

      leaps.push(Vector { x: m, y: n })
    }
  }

  leaps
}

fn reaches_every_square(jumps: [Vector], board: Board) -> Bool {
  claim result == is_one_region(jumps, board)

  squares = board.squares()
  start = squares.first() else return false
  distances = distances_from(jumps, board, start)
  proof routes.connection_is_shared(jumps, board, start)
  squares.all(square => distances.to(square) is not none)
}

// A leap that doesn't fit is in no route, so it joins nothing.
proof fn long_leap_is_useless(jumps: [Vector], board: Board, leap: Vector) {
  require not board.is_cylinder, 0 <= leap.x <= leap.y, not fits(leap, board.size)

  spec more = jumps + mirror_images(leap)
  claim if is_one_region(more, board) { is_one_region(jumps, board) }

  prove every from: Square {
    every to: Square {
      if board.has(from) and board.has(to) and is_jump(more, board, from, to) {
        is_jump(jumps, board, from, to)
      }
    }
  }
}
