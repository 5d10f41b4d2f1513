// Suggests one extra jump that lets a piece reach every square of the endless board.
import big { Integer }
import ./coprime { are_coprime, max_steps }
import ./exact { Bezout, Multiple, bezout, is_multiple, magnitude, product_is_multiple, whole }
import ./lattice { Lattice, Mix, extension_describes, has_mix }
import ./piece { Coordinate, Vector }
import ./reach { Leg, Point, can_reach, point }

part proofs/joining

// This leap reaches every square by itself, so it joins the classes of any piece.
const wazir = Vector { x: 0, y: 1 }

pub type Suggestion =
  | not_needed
  | add(Vector)
  // Add the leap in all eight directions. No one vector would do, because every coordinate of every
  // jump is a multiple of the factor.
  | add_leap(leap: Vector, factor: Integer)

// The vectors that a piece gains by following the suggestion.
spec fn Suggestion.vectors(self) -> [Vector] {
  match self {
    :not_needed => []
    :add(extra) => [extra]
    :add_leap(leap, _) => piece.mirror_images(leap)
  }
}

pub spec fn reaches_everything(jumps: [Vector]) -> Bool {
  every target: Point { can_reach(jumps, target) }
}

spec fn squared_length(jump: Vector) -> Int { jump.x * jump.x + jump.y * jump.y }

spec fn none_joins_below(jumps: [Vector], length_squared: Int) -> Bool {
  every extra: Vector {
    if squared_length(extra) < length_squared { not reaches_everything(jumps + [extra]) }
  }
}

pub fn suggest(jumps: [Vector]) -> Suggestion {
  claim terminates
  claim never panics except ["deep recursion"]
  claim (result is :not_needed) == reaches_everything(jumps)
  claim reaches_everything(jumps + result.vectors())
  claim if result is :add(extra) { none_joins_below(jumps, squared_length(extra)) }
  claim if result is :add_leap(_, _) {
    every extra: Vector { not reaches_everything(jumps + [extra]) }
  }

  claim if result is :add_leap(_, factor) {
    every jump in jumps { is_on_grid(point(jump.x, jump.y), factor.value()) }
  }

  // Every number is a multiple of 1, so that would be no reason.
  claim if result is :add_leap(_, factor) { magnitude(factor.value()) != 1 }

  lattice = Lattice.of(jumps)
  if is_whole_board(lattice) { return :not_needed }

  slope = bezout(lattice.shift, lattice.rise)
  common = bezout(lattice.period, slope.gcd)
  if common.gcd.compare(whole(1)) != 0 {
    proof {
      lattice_is_on_grid(
        lattice,
        common.gcd.value(),
        common.a_part.value(),
        common.b_part.value() * slope.a_part.value(),
        common.b_part.value() * slope.b_part.value(),
      )
      coarse_grid_cannot_be_joined(jumps, common.gcd.value())
      wazir_joins(jumps)
    }

    return :add_leap(wazir, common.gcd)
  }

  if not lattice.period.is_zero() {
    proof short_jump_joins(jumps, lattice, slope, common)
    return :add(search(lattice, proof_only(jumps)))
  }

  // The piece keeps to a line, and the jump has to land on the very next one. That jump can be too
  // long to search for, but Bezout's weights give it.
  prove slope.gcd.value() == 1
  extra = Vector { x: coordinate(slope.b_weight.neg()), y: coordinate(slope.a_weight) }
  proof {
    unit_area_joins(jumps, lattice, extra)
    small_weights_are_shortest(jumps, lattice, extra)
  }

  :add(extra)
}

fn is_whole_board(lattice: Lattice) -> Bool {
  claim result == every target: Point { lattice.has(target) }

  proof whole_board_has_unit_basis(lattice)
  lattice.period.compare(whole(1)) == 0 and lattice.rise.compare(whole(1)) == 0
}

// The search is proved to stop before this squared length, so its count can't overflow.
const search_limit = max_steps * max_steps + 2

// Tries jumps from the shortest up. A jump only fails by lying on one line modulo a prime factor of
// the class count, and that count has few of those, so a short one works.
fn search(lattice: Lattice, jumps: ProofOnly<List<Vector>>) -> Vector {
  proved require lattice.describes(jumps), not reaches_everything(jumps)
  proved require not none_joins_below(jumps, search_limit)
  claim terminates
  claim squared_length(result) < search_limit
  claim reaches_everything(jumps + [result]) and none_joins_below(jumps, squared_length(result))

  proof standing_still_adds_nothing(jumps)
  var length_squared = 1
  loop {
    invariant 1 <= length_squared < search_limit and none_joins_below(jumps, length_squared)
    decreases search_limit - length_squared

    vectors = vectors_of_length(length_squared)
    for tried, extra in vectors {
      invariant every earlier in vectors[..tried] { not reaches_everything(jumps + [earlier]) }

      extended = lattice.with_jump(extra)
      proof extension_describes(lattice, jumps, extra, extended)
      if is_whole_board(extended) { return extra }
    }

    proof reverses_join_too(jumps)
    length_squared += 1
  }
}

// Returns every vector of this length, or its reverse.
fn vectors_of_length(length_squared: Int) -> List<Vector> {
  claim every vector in result { squared_length(vector) == length_squared }
  claim every vector: Vector {
    if squared_length(vector) == length_squared {
      result.has(vector) or result.has(vector.reversed())
    }
  }

  var vectors = List<Vector>()
  for x in reverse 0..length_squared.isqrt() + 1 {
    invariant every vector in vectors { squared_length(vector) == length_squared }
    invariant every vector: Vector {
      if squared_length(vector) == length_squared and vector.x >= x { vectors.has(vector) }
    }

    y = (length_squared - x * x).isqrt()
    prove every vector: Vector {
      if squared_length(vector) == length_squared and vector.x == x {
        x * x + y * y == length_squared
          and (vector == Vector { x, y } or vector == Vector { x, y: -y })
      }
    } by {
      only_root(vector.y, y)
    }

    if x * x + y * y == length_squared { vectors.extend([Vector { x, y }, Vector { x, y: -y }]) }
  }

  vectors
}

fn coordinate(weight: Integer) -> Coordinate {
  proved require magnitude(weight.value()) < 1 << 63
  claim result == weight.value()

  weight.to_int() else panic("a weight is no larger than the jumps that it came from")
}
