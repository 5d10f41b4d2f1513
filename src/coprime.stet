// The number theory that says why the search for an extra jump is short. Only proofs use it.
import ./exact { magnitude }

// The product of the primes below 29.
pub const small_primes = 2 * 3 * 5 * 7 * 11 * 13 * 17 * 19 * 23

// Like `exact.Bezout`, for a proof's numbers.
spec data Identity { gcd: Int, a_part: Int, b_part: Int, a_weight: Int, b_weight: Int }

spec fn euclid(a: Int, b: Int) -> Identity {
  opaque

  decreases magnitude(b)
  claim result.gcd >= 0 and a == result.gcd * result.a_part and b == result.gcd * result.b_part
  claim result.a_weight * result.a_part + result.b_weight * result.b_part == 1

  if b == 0 {
    sign = if a < 0 { -1 } else { 1 }
    return Identity { gcd: magnitude(a), a_part: sign, b_part: 0, a_weight: sign, b_weight: 0 }
  }

  inner = euclid(b, a % b)
  Identity {
    gcd: inner.gcd,
    a_part: a / b * inner.a_part + inner.b_part,
    b_part: inner.a_part,
    a_weight: inner.b_weight,
    b_weight: inner.a_weight - a / b * inner.b_weight,
  }
}

pub spec fn are_coprime(a: Int, b: Int) -> Bool { euclid(a, b).gcd == 1 }

// Returns how many of each of two coprime numbers add up to 1.
pub spec fn weights(a: Int, b: Int) -> (Int, Int) {
  opaque

  claim if are_coprime(a, b) { result.0 * a + result.1 * b == 1 }

  (euclid(a, b).a_weight, euclid(a, b).b_weight)
}

pub proof fn by_weights(a: Int, b: Int, a_weight: Int, b_weight: Int) {
  require a_weight * a + b_weight * b == 1
  claim are_coprime(a, b) and are_coprime(b, a)

  spec (one, other) = (euclid(a, b), euclid(b, a))
  prove one.gcd * (a_weight * one.a_part + b_weight * one.b_part) == 1
  prove other.gcd * (b_weight * other.a_part + a_weight * other.b_part) == 1
}

pub proof fn with_product(a: Int, b: Int, c: Int) {
  require are_coprime(a, b), are_coprime(a, c)
  claim are_coprime(a, b * c) and are_coprime(b * c, a)

  spec (p, q) = weights(a, b)
  spec (r, s) = weights(a, c)
  by_weights(a, b * c, p * r * a + p * s * c + q * b * r, q * s)
}

proof fn with_factor(a: Int, factor: Int, times: Int) {
  require are_coprime(a, factor * times)
  claim are_coprime(a, factor) and are_coprime(factor, a)

  spec (p, q) = weights(a, factor * times)
  by_weights(a, factor, p, q * times)
}

proof fn with_shift(a: Int, b: Int, times: Int) {
  require are_coprime(a, b)
  claim are_coprime(a + times * b, b) and are_coprime(b, a + times * b)

  spec (p, q) = weights(a, b)
  by_weights(a + times * b, b, p, q - p * times)
}

// The largest factor of n that's coprime to `first`.
spec fn free_part(first: Int, n: Int) -> Int {
  require n > 0
  decreases n

  shared = euclid(first, n)
  if 0 < shared.b_part < n { free_part(first, shared.b_part) } else { n }
}

// Each prime of n divides either `first` or the free part, and not both, so it can't divide the
// sum.
proof fn free_part_clears(first: Int, step: Int, n: Int) {
  require n > 0, are_coprime(first, step)
  decreases n
  claim are_coprime(first, free_part(first, n))
  claim are_coprime(first + free_part(first, n) * step, n)

  spec (shared, count) = (euclid(first, n), free_part(first, n))
  if shared.gcd == 1 {
    with_shift(first, n, step)
  } else {
    free_part_clears(first, step, shared.b_part)
    with_factor(count * step, shared.gcd, shared.a_part)
    with_shift(count * step, shared.gcd, shared.a_part)
    with_product(first + count * step, shared.gcd, shared.b_part)
  }
}

proof fn has_no_small_factor(n: Int, small: Int) {
  require are_coprime(n, small_primes), 1 <= small < 29
  claim are_coprime(n, small)

  spec square = small_primes * small_primes
  with_product(n, small_primes, small_primes)

  // Every number below 29 divides the fourth power of the small primes.
  with_product(n, square, square)
  prove small * (square * square / small) == square * square
  with_factor(n, small, square * square / small)
}

proof fn factor_is_large(n: Int, factor: Int, times: Int) {
  require are_coprime(n, small_primes), n == factor * times, factor > 1
  claim factor >= 29

  if factor < 29 {
    has_no_small_factor(n, factor)
    prove factor * (weights(n, factor).0 * times + weights(n, factor).1) == 1
  }
}

spec fn term(first: Int, step: Int, at: Int) -> Int { first + at * step * small_primes }

proof fn terms_are_coprime(first: Int, step: Int, one: Int, other: Int) {
  require are_coprime(first, step * small_primes), 0 <= one <= other < 29
  claim are_coprime(term(first, step, one), small_primes)
  claim one == other or are_coprime(term(first, step, one), term(first, step, other))

  spec earlier = term(first, step, one)
  with_shift(first, step * small_primes, one)
  with_factor(earlier, small_primes, step)
  if one < other {
    has_no_small_factor(earlier, other - one)
    with_product(earlier, other - one, step * small_primes)
    with_shift((other - one) * step * small_primes, earlier, 1)
  }
}

// The terms have no small factors and none in common, so it takes a large n to share one with each.
proof fn sharing_takes_size(first: Int, step: Int, n: Int, count: Int) {
  require are_coprime(first, step * small_primes), n > 0, 0 <= count <= 29
  require every at in 0..count { not are_coprime(term(first, step, at), n) }
  decreases count
  claim n >= 29.power(count)

  if count > 0 {
    spec last = term(first, step, count - 1)
    spec shared = euclid(last, n)
    terms_are_coprime(first, step, count - 1, count - 1)
    factor_is_large(last, shared.gcd, shared.a_part)
    prove every at in 0..count - 1 { not are_coprime(term(first, step, at), shared.b_part) } by {
      terms_are_coprime(first, step, at, count - 1)
      with_factor(term(first, step, at), shared.gcd, shared.a_part)
      if are_coprime(term(first, step, at), shared.b_part) {
        with_product(term(first, step, at), shared.gcd, shared.b_part)
      }
    }

    sharing_takes_size(first, step, shared.b_part, count - 1)
    prove n >= 29 * shared.b_part
  }
}

// Half the span of 27 terms. Its square only just fits in an Int, as the search needs it to.
pub const max_steps = 27 * small_primes / 2

// Going by steps from `first`, one way or the other, soon gives a number that's coprime to n.
pub proof fn one_is_near(first: Int, step: Int, n: Int) {
  require are_coprime(first, step), 0 < n <= 1 << 127
  claim any steps: Int {
    -max_steps <= steps <= max_steps and are_coprime(first + steps * step, n)
  }

  spec clearing = free_part(first, small_primes)
  spec periods = (clearing + max_steps).floor_div(small_primes)
  spec lowest = clearing - periods * small_primes
  spec start = first + lowest * step
  free_part_clears(first, step, small_primes)
  with_shift(first + clearing * step, small_primes, -periods * step)
  with_shift(first, step, lowest)
  with_product(start, step, small_primes)

  // If none of 27 terms were coprime to n, it would be too large.
  prove 29.power(27) > 1 << 127
  if range_list(0, 27).first_where(at => are_coprime(term(start, step, at), n)) is some(at) {
    spec steps = lowest + at * small_primes
    prove -max_steps <= steps <= max_steps and are_coprime(first + steps * step, n)
  } else {
    sharing_takes_size(start, step, n, 27)
  }
}
