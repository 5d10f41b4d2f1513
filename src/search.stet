// Finds one shortest route, by searching from both of its ends until they meet. The board may be
// far larger than memory, so only the proofs keep its `Distances`.
import ./board { Board, Square }
import ./distances { Distances, advancing_is_sound, are_past, grows_slowly, known_count_fits }
import ./marks { Marks }
import ./piece { Vector }
import ./routes { Walk, is_jump, is_route, jump_reverses, landing, neighbors }

part proofs/search

// Returns the squares of a shortest route, with both of its ends, or none if there's no route.
pub fn shortest_route(jumps: [Vector], board: Board, start: Square, end: Square) -> List<Square>? {
  require board.has(start), board.has(end)
  claim if result is some(squares) { is_route(jumps, board, start, end, squares) }
  claim every walk: Walk {
    if is_route(jumps, board, start, end, walk.squares) {
      result is some(squares) and squares.size <= walk.squares.size
    }
  }

  if start == end { return [start] }

  // Jumps are reversible, so there's a search from each end, and each goes about half of the way.
  // The one that has found fewer squares goes next, so an end that's shut in is soon found out.
  // `lead` is how many more the outward one has found.
  var outward = Search.from(board, start), inward = Search.from(board, end), lead = 0
  while not outward.frontier.is_empty() and not inward.frontier.is_empty() {
    invariant outward.origin == start and outward.has_full_frontier(jumps, board)
    invariant inward.origin == end and inward.has_full_frontier(jumps, board)
    invariant are_apart(outward.marks, inward.marks)
    invariant -Size.largest() <= lead <= Size.largest()
    decreases 2 * Size.max_items() - outward.depth - inward.depth

    proof {
      known_count_fits(outward.distances, board.size)
      known_count_fits(inward.distances, board.size)
      no_short_route(jumps, board, outward, inward)
    }

    meeting = if lead <= 0 {
      outward.widen(jumps, board, inward)
    } else {
      inward.widen(jumps, board, outward)
    }

    if meeting is some(square) {
      first = outward.way_back(jumps, board, square)
      second = inward.way_back(jumps, board, square)
      proof halves_join(jumps, board, start, square, end, first, second)
      return first.reversed() + second[1..]
    }

    lead += if lead <= 0 { outward.frontier.size } else { -inward.frontier.size }
  }

  proof no_route_if_spent(jumps, board, outward, inward)
  none
}

// A breadth-first search from one end. The frontier's squares are `depth` jumps from the origin.
// Each square so far is marked with its distance modulo 3, which is enough to tell the way back,
// since a jump changes the distance by at most 1.
type Search {
  marks: Marks,
  frontier: List<Square>,
  depth: Size,
  origin: ProofOnly<Square>,
  distances: ProofOnly<Distances>,  // What the marks stand for.
}

fn Search.from(board: Board, origin: Square) -> Search {
  proved require board.has(origin)
  claim result.origin == origin
    and every jumps: List<Vector> { result.has_full_frontier(jumps, board) }
  claim every square: Square { (result.marks.get(square) is not none) == (square == origin) }

  var marks = Marks.new()
  marks.set(origin, 0)
  Search {
    marks,
    frontier: [origin],
    depth: 0,
    origin: proof_only(origin),
    distances: proof_only(Distances.unknown(board.size).with_distance(origin, 0)),
  }
}

// Moves the frontier one jump farther. If it meets the other search, it stops there and returns
// that square.
fn Search.widen(edit self, jumps: [Vector], board: Board, other: Search) -> Square? {
  proved require @has_full_frontier(jumps, board), other.has_full_frontier(jumps, board)
  proved require are_apart(@marks, other.marks), not @frontier.is_empty(), @depth < Size.max_items()
  claim never panics
  claim @origin == old @origin and @depth == old @depth + 1
  claim match result {
    none => @has_full_frontier(jumps, board) and are_apart(@marks, other.marks)
    some(met) => @is_sound(jumps, board) and @frontier.has(met) and other.frontier.has(met)
  }

  spec before = self
  passed = replace(edit @frontier, [])
  @depth += 1
  mark = @depth % 3
  for done, square in passed {
    invariant @is_after(jumps, board, before) and are_apart(@marks, other.marks)
    invariant every earlier in passed[..done] { @distances.surrounds(jumps, board, earlier) }

    // Listing each square's neighbors first would make a long search a quarter slower.
    for tried, jump in jumps {
      invariant @is_after(jumps, board, before) and are_apart(@marks, other.marks)
      invariant every earlier in passed[..done] { @distances.surrounds(jumps, board, earlier) }
      invariant @distances.surrounds(jumps[..tried], board, square)

      for way, step in [jump, jump.reversed()] {
        invariant @is_after(jumps, board, before) and are_apart(@marks, other.marks)
        invariant every earlier in passed[..done] { @distances.surrounds(jumps, board, earlier) }
        invariant @distances.surrounds(jumps[..tried], board, square)
        invariant if way > 0 and landing(board, square, jump) is some(next) {
          @marks.get(next) is not none
        }

        invariant if way > 1 and landing(board, square, jump.reversed()) is some(next) {
          @marks.get(next) is not none
        }

        next = landing(board, square, step) else continue
        if @marks.get(next) is not none { continue }
        @marks.set(next, mark)
        @distances = proof_only(@distances.with_distance(next, @depth))
        @frontier.push(next)
        if other.marks.get(next) is not none {
          proof widening_is_sound(jumps, board, before, self)
          proof meeting_is_on_frontier(jumps, board, before, other, square, next)
          return next
        }
      }
    }
  }

  proof widening_is_sound(jumps, board, before, self)
  none
}

// Returns a shortest route to the origin, from a square of the frontier.
fn Search.way_back(self, jumps: [Vector], board: Board, start: Square) -> List<Square> {
  proved require @is_sound(jumps, board), @frontier.has(start)
  claim never panics
  claim is_route(jumps, board, start, @origin, result) and result.size == @depth + 1

  var route: List<Square> = [start], square = start
  for left in reverse 0..@depth {
    invariant @distances.to(square) == left and route.size == @depth - left + 1
    invariant is_route(jumps, board, start, square, route)

    proof mark_tells_way_back(jumps, board, self, square, left)
    square = neighbors(jumps, board, square).first_where(next => @marks.get(next) == left % 3)
      else panic("each square was found from one that's a jump closer")
    route.push(square)
  }

  route
}
