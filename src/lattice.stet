// The squares that a piece can reach from 0,0 on the endless board form a lattice.
import big { Integer }
import ./exact { Bezout, bezout, divide, magnitude, whole }
import ./piece { Vector }
import ./reach { Leg, Point, can_reach, point }

part proofs/lattice

// A lattice in Hermite normal form. Its basis is (period, 0) and (shift, rise), where a vector of
// zeros stands for one that isn't needed. So it has squares on every `rise`th row, which are
// `period` apart, and each such row is moved right by `shift` from the one below.
pub type Lattice {
  pub readonly period: Integer,
  pub readonly shift: Integer,
  pub readonly rise: Integer,
}
  claim @period.value() >= 0 and @rise.value() >= 0
  claim if @period.value() > 0 { 0 <= @shift.value() < @period.value() }
  claim if @rise.value() == 0 { @shift.value() == 0 }

  // However many jumps there are, the basis is no larger than two of them could make it.
  claim is_bounded(@period.value(), @shift.value(), @rise.value())

spec fn is_bounded(period: Int, shift: Int, rise: Int) -> Bool {
  period <= 1 << 127 and rise < 1 << 63 and (period > 0 or magnitude(shift) < 1 << 63)
}

// How often each of the two basis vectors is used.
pub spec data Mix { level: Int, rising: Int }

// The target is a sum of multiples of the basis vectors.
pub spec fn Lattice.has(self, target: Point) -> Bool {
  opaque

  any mix: Mix { @square_at(mix.level, mix.rising) == target }
}

pub spec fn Lattice.square_at(self, level: Int, rising: Int) -> Point {
  point(level * @period.value() + rising * @shift.value(), rising * @rise.value())
}

// The basis reaches just the squares that the jumps do.
pub spec fn Lattice.describes(self, jumps: [Vector]) -> Bool {
  every target: Point { @has(target) == can_reach(jumps, target) }
}

// Pieces that reach the same squares get the same basis.
pub proof fn same_reach_has_same_basis(one: [Vector], other: [Vector]) {
  require every target: Point { can_reach(one, target) == can_reach(other, target) }
  claim Lattice.of(one) == Lattice.of(other) by {
    normal_form_is_unique(Lattice.of(one), Lattice.of(other))
  }
}

pub fn Lattice.of(jumps: [Vector]) -> Lattice {
  claim result.describes(jumps)

  var lattice = Lattice { period: whole(0), shift: whole(0), rise: whole(0) }
  for done, jump in jumps {
    // The basis so far reaches just what the jumps so far do.
    invariant lattice.describes(jumps[..done])

    spec before = lattice
    lattice = lattice.with_jump(jump)
    proof extension_describes(before, jumps[..done], jump, lattice)
  }

  lattice
}

// Returns the lattice of a piece that has one more jump.
pub fn Lattice.with_jump(self, jump: Vector) -> Lattice {
  claim result.is_extension(self, jump)

  // Trade (shift, rise) and the jump for two vectors that reach the same squares: one that rises as
  // little as it can, and one that doesn't rise at all.
  rows = bezout(@rise, whole(jump.y))
  rising_x = rows.a_weight.mul(@shift).add(rows.b_weight.mul_int(jump.x))
  level_x = rows.a_part.mul_int(jump.x).sub(rows.b_part.mul(@shift))

  columns = bezout(@period, level_x)
  wrapped = divide(rising_x, columns.gcd)
  spec (row_trade, column_trade, wraps) = (values(rows), values(columns), wrapped.quotient.value())
  proof trade_is_bounded(self, jump, row_trade, column_trade, rows.gcd.value(), columns.gcd.value())
  extended = Lattice { period: columns.gcd, shift: wrapped.remainder, rise: rows.gcd }
  proof trade_extends(self, jump, extended, row_trade, column_trade, wraps)
  extended
}

// Returns how many classes the endless board falls into, or none if there are infinitely many.
pub fn Lattice.class_count(self) -> Integer? {
  area = @period.mul(@rise)
  if area.is_zero() { none } else { area }
}
