// The divisibility rules that say which squares a piece can reach on the endless board.
import big { Integer }
import ./exact { Multiple, bezout, is_multiple, whole }
import ./lattice { Lattice, Mix, has_mix }
import ./piece { Vector }
import ./reach { Point, can_reach, point }

// `x_factor * x + y_factor * y` is a multiple of the modulus. If that's 0, the sum has to be 0.
pub data Rule { x_factor: Integer, y_factor: Integer, modulus: Integer }

pub spec fn Rule.holds_at(self, square: Point) -> Bool {
  is_multiple(@x_factor.value() * square.x + @y_factor.value() * square.y, @modulus.value())
}

pub fn Rule.sum_at(self, square: Vector) -> Integer {
  claim result.value() == @x_factor.value() * square.x + @y_factor.value() * square.y

  @x_factor.mul_int(square.x).add(@y_factor.mul_int(square.y))
}

// Returns a rule about the row, and one about the place in that row.
pub fn of(lattice: Lattice) -> (Rule, Rule) {
  claim every square: Point {
    lattice.has(square) == (result.0.holds_at(square) and result.1.holds_at(square))
  }

  // On the nth row that has any squares, x - n * shift is a multiple of the period. Since n is
  // y / rise, multiplying by the slope's denominator leaves only whole numbers.
  slope = bezout(lattice.rise, lattice.shift)
  row = Rule { x_factor: whole(0), y_factor: whole(1), modulus: lattice.rise }
  place = Rule {
    x_factor: slope.a_part,
    y_factor: slope.b_part.neg(),
    modulus: lattice.period.mul(slope.a_part),
  }

  proof rules_are_exact(lattice, row, place)
  (row, place)
}

// Returns the reason that the piece can't reach the target from 0,0, or none if it can.
pub fn obstacle(lattice: Lattice, target: Vector) -> Rule? {
  claim (result is none) == lattice.has(point(target.x, target.y))
  claim if result is some(rule) {
    not rule.holds_at(point(target.x, target.y)) and every square: Point {
      if lattice.has(square) { rule.holds_at(square) }
    }
  }

  (row, place) = of(lattice)
  if not exact.divides(row.modulus, row.sum_at(target)) { return row }
  if not exact.divides(place.modulus, place.sum_at(target)) { return place }
  none
}

// A square is called unreachable exactly when it is, and then with a rule that every jump keeps and
// the square breaks.
pub proof fn reasons_are_true(jumps: [Vector], target: Vector) {
  claim (obstacle(Lattice.of(jumps), target) is none) == can_reach(jumps, point(target.x, target.y))
  claim if obstacle(Lattice.of(jumps), target) is some(rule) {
    not rule.holds_at(point(target.x, target.y))
      and every jump in jumps { rule.holds_at(point(jump.x, jump.y)) }
  }

  prove every at in 0..jumps.size { can_reach(jumps, point(jumps[at].x, jumps[at].y)) } by {
    reach.jump_is_reached(jumps, at)
  }
}

proof fn rules_are_exact(lattice: Lattice, row: Rule, place: Rule) {
  spec (period, shift, rise) = (lattice.period.value(), lattice.shift.value(), lattice.rise.value())
  spec (p, q) = (place.x_factor.value(), -place.y_factor.value())

  require row.x_factor.value() == 0, row.y_factor.value() == 1, row.modulus.value() == rise
  require p != 0, p * shift == q * rise, place.modulus.value() == period * p
  require if rise == 0 { q == 0 }

  claim every square: Point {
    lattice.has(square) == (row.holds_at(square) and place.holds_at(square))
  }

  prove every mix: Mix {
    row.holds_at(lattice.square_at(mix.level, mix.rising))
      and place.holds_at(lattice.square_at(mix.level, mix.rising))
  } by {
    exact.product_is_multiple(mix.rising, rise)
    exact.product_is_multiple(mix.level, period * p)
  }

  prove every square: Point {
    every rising: Multiple {
      every level: Multiple {
        if square.y == rising.times * rise
            and p * square.x - q * square.y == level.times * period * p {
          lattice.has(square)
        }
      }
    }
  } by {
    has_mix(lattice, level.times, rising.times)
    prove p * (square.x - level.times * period - rising.times * shift) == 0
  }
}
