// Arithmetic on integers of any size. A basis has products of coordinates, which outgrow an Int.
import big { Division, Integer }

pub fn whole(n: Int) -> Integer { Integer.from_int(n) }

// Divides, rounding down. Dividing by 0 leaves all of n as the remainder, so that the only multiple
// of 0 is 0.
pub fn divide(n: Integer, divisor: Integer) -> Division {
  claim n.value() == result.quotient.value() * divisor.value() + result.remainder.value()
  claim if divisor.value() > 0 { 0 <= result.remainder.value() < divisor.value() }

  n.div_rem_floor(divisor) else Division { quotient: whole(0), remainder: n }
}

pub spec data Multiple { times: Int }

pub spec fn is_multiple(n: Int, divisor: Int) -> Bool {
  any multiple: Multiple { n == multiple.times * divisor }
}

pub proof fn product_is_multiple(times: Int, divisor: Int) {
  claim is_multiple(times * divisor, divisor)

  spec multiple = Multiple { times }
  prove multiple.times * divisor == times * divisor
}

pub fn divides(divisor: Integer, n: Integer) -> Bool {
  claim result == is_multiple(n.value(), divisor.value())

  division = divide(n, divisor)
  proof product_is_multiple(division.quotient.value(), divisor.value())
  division.remainder.is_zero()
}

// Bezout's identity for two numbers a and b. Each is `gcd` times its part, and
// `a_weight * a_part + b_weight * b_part` is 1.
pub data Bezout {
  gcd: Integer,
  a_part: Integer,
  b_part: Integer,
  a_weight: Integer,
  b_weight: Integer,
}

// Euclid's extended algorithm. Division toward 0 gives the smallest weights whatever the signs are.
pub fn bezout(a: Integer, b: Integer) -> Bezout {
  claim result.gcd.value() >= 0
  claim a.value() == result.gcd.value() * result.a_part.value()
  claim b.value() == result.gcd.value() * result.b_part.value()
  claim result.a_weight.value() * result.a_part.value()
      + result.b_weight.value() * result.b_part.value()
    == 1
  claim if b.value() == 0 { result.b_weight.value() == 0 and result.b_part.value() == 0 }

  division = a.div_rem_truncated(b) else {
    sign = whole(if a.negative { -1 } else { 1 })
    return Bezout {
      gcd: a.abs(),
      a_part: sign,
      b_part: whole(0),
      a_weight: sign,
      b_weight: whole(0),
    }
  }

  inner = bezout(b, division.remainder)
  Bezout {
    gcd: inner.gcd,
    a_part: division.quotient.mul(inner.a_part).add(inner.b_part),
    b_part: inner.a_part,
    a_weight: inner.b_weight,
    b_weight: inner.a_weight.sub(division.quotient.mul(inner.b_weight)),
  }
}

pub fn gcd(a: Integer, b: Integer) -> Integer { bezout(a, b).gcd }

expect gcd(whole(-12), whole(18)) == whole(6)
expect gcd(whole(0), whole(0)) == whole(0)
expect divide(whole(-7), whole(3)).remainder == whole(2)
expect divide(whole(-7), whole(0)).remainder == whole(-7)
