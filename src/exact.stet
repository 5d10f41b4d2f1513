// Arithmetic on integers of any size. A basis has products of coordinates, which outgrow an Int.
import big { Division, Integer }

pub fn whole(n: Int) -> Integer { Integer.from_int(n) }

// Divides, rounding down. Dividing by 0 leaves all of n as the remainder, so that the only multiple
// of 0 is 0.
pub fn divide(n: Integer, divisor: Integer) -> Division {
  claim n.value() == result.quotient.value() * divisor.value() + result.remainder.value()
  claim if divisor.value() > 0 { 0 <= result.remainder.value() < divisor.value() }

  n.div_rem_floor(divisor) else Division { quotient: whole(0), remainder: n }
}

pub spec data Multiple { times: Int }

pub spec fn is_multiple(n: Int, divisor: Int) -> Bool {
  any multiple: Multiple { n == multiple.times * divisor }
}

pub proof fn product_is_multiple(times: Int, divisor: Int) {
  claim is_multiple(times * divisor, divisor)

  spec multiple = Multiple { times }
  prove multiple.times * divisor == times * divisor
}

pub fn divides(divisor: Integer, n: Integer) -> Bool {
  claim result == is_multiple(n.value(), divisor.value())

  division = divide(n, divisor)
  proof product_is_multiple(division.quotient.value(), divisor.value())
  division.remainder.is_zero()
}

// Bezout's identity for two numbers a and b. Each is `gcd` times its part, and
// `a_weight * a_part + b_weight * b_part` is 1.
pub data Bezout {
  gcd: Integer,
  a_part: Integer,
  b_part: Integer,
  a_weight: Integer,
  b_weight: Integer,
}

pub spec fn magnitude(n: Int) -> Int {
  if n < 0 { -n } else { n }
}

// Neither weight is over half of the other number's part, unless one of them is 0.
pub spec fn Bezout.has_small_weights(self) -> Bool {
  (a_weight, b_weight) = (magnitude(@a_weight.value()), magnitude(@b_weight.value()))
  a_weight + b_weight == 1
    or (2 * a_weight <= magnitude(@b_part.value()) and 2 * b_weight <= magnitude(@a_part.value()))
}

// Euclid's extended algorithm. Division toward 0 gives the smallest weights whatever the signs are.
pub fn bezout(a: Integer, b: Integer) -> Bezout {
  decreases magnitude(b.value())
  claim result.gcd.value() >= 0
  claim a.value() == result.gcd.value() * result.a_part.value()
  claim b.value() == result.gcd.value() * result.b_part.value()
  claim result.a_weight.value() * result.a_part.value()
      + result.b_weight.value() * result.b_part.value()
    == 1
  claim if b.value() == 0 { result.b_weight.value() == 0 and result.b_part.value() == 0 }
  claim result.has_small_weights()

  division = a.div_rem_truncated(b) else {
    sign = whole(if a.negative { -1 } else { 1 })
    return Bezout {
      gcd: a.abs(),
      a_part: sign,
      b_part: whole(0),
      a_weight: sign,
      b_weight: whole(0),
    }
  }

  inner = bezout(b, division.remainder)
  proof weights_stay_small(a.value(), b.value(), division, inner)
  Bezout {
    gcd: inner.gcd,
    a_part: division.quotient.mul(inner.a_part).add(inner.b_part),
    b_part: inner.a_part,
    a_weight: inner.b_weight,
    b_weight: inner.a_weight.sub(division.quotient.mul(inner.b_weight)),
  }
}

// One step of Euclid's algorithm, in which `inner` is the identity for b and the remainder.
proof fn weights_stay_small(a: Int, b: Int, division: Division, inner: Bezout) {
  spec (quotient, remainder) = (division.quotient.value(), division.remainder.value())
  spec (b_part, left_part) = (inner.a_part.value(), inner.b_part.value())
  spec (u, v, common) = (inner.a_weight.value(), inner.b_weight.value(), inner.gcd.value())

  require a == quotient * b + remainder, magnitude(remainder) < magnitude(b), remainder * a >= 0
  require common >= 0, b == common * b_part, remainder == common * left_part
  require u * b_part + v * left_part == 1, inner.has_small_weights()

  claim magnitude(v) + magnitude(u - quotient * v) == 1
    or (2 * magnitude(v) <= magnitude(b_part)
      and 2 * magnitude(u - quotient * v) <= magnitude(quotient * b_part + left_part))

  prove common > 0
  prove magnitude(left_part) < magnitude(b_part)
  prove if remainder > 0 { quotient * b >= 0 }
  if v != 0 {
    prove 2 * magnitude(v) <= magnitude(b_part)
    prove 2 * magnitude(quotient * v) <= magnitude(quotient * b_part)
  }
}

expect bezout(whole(-12), whole(18)).gcd == whole(6)
expect bezout(whole(0), whole(0)).gcd == whole(0)
expect divide(whole(-7), whole(3)).remainder == whole(2)
expect divide(whole(-7), whole(0)).remainder == whole(-7)
