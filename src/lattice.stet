// The squares that a piece can reach from 0,0 on the endless board form a lattice.
import big { Integer }
import ./exact { bezout, divide, gcd, whole }
import ./piece { Vector }

// A lattice in Hermite normal form. Its basis is (period, 0) and (shift, rise), where a vector of
// zeros stands for one that isn't needed. So it has squares on every `rise`th row, which are
// `period` apart, and each such row is moved right by `shift` from the one below.
pub type Lattice {
  pub readonly period: Integer,
  pub readonly shift: Integer,
  pub readonly rise: Integer,
}

pub fn Lattice.of(jumps: [Vector]) -> Lattice {
  var lattice = Lattice { period: whole(0), shift: whole(0), rise: whole(0) }
  for jump in jumps { lattice = lattice.with_jump(jump) }
  lattice
}

// Returns the lattice of a piece that has one more jump.
pub fn Lattice.with_jump(self, jump: Vector) -> Lattice {
  // Trade (shift, rise) and the jump for two vectors that reach the same squares: one that rises as
  // little as it can, and one that doesn't rise at all.
  rows = bezout(@rise, whole(jump.y))
  rising_x = rows.a_weight.mul(@shift).add(rows.b_weight.mul_int(jump.x))
  level_x = rows.a_part.mul_int(jump.x).sub(rows.b_part.mul(@shift))

  period = gcd(@period, level_x)
  Lattice { period, shift: divide(rising_x, period).remainder, rise: rows.gcd }
}

// Returns how many classes the endless board falls into, or none if there are infinitely many.
pub fn Lattice.class_count(self) -> Integer? {
  area = @period.mul(@rise)
  if area.is_zero() { none } else { area }
}
