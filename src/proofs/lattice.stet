part of lattice

// The lattice has just the squares that some count of the jump leads to from the smaller one.
pub spec fn Lattice.is_extension(self, smaller: Lattice, jump: Vector) -> Bool {
  every target: Point { @has(target) == is_line_away(smaller, jump, target) }
}

spec fn is_line_away(lattice: Lattice, jump: Vector, target: Point) -> Bool {
  opaque

  any leg: Leg {
    lattice.has(leg.from) and leg.from.after(jump, leg.count) == target
  }
}

pub proof fn has_mix(lattice: Lattice, level: Int, rising: Int) {
  claim lattice.has(lattice.square_at(level, rising))
}

pub proof fn has_difference(lattice: Lattice, a: Point, b: Point) {
  require lattice.has(a), lattice.has(b)
  claim lattice.has(point(a.x - b.x, a.y - b.y))

  prove every m: Mix {
    every n: Mix {
      if lattice.square_at(m.level, m.rising) == a and lattice.square_at(n.level, n.rising) == b {
        lattice.has(point(a.x - b.x, a.y - b.y))
      }
    }
  } by {
    has_mix(lattice, m.level - n.level, m.rising - n.rising)
  }
}

pub proof fn extension_describes(smaller: Lattice, jumps: [Vector], jump: Vector, larger: Lattice) {
  require smaller.describes(jumps), larger.is_extension(smaller, jump)
  claim larger.describes(jumps + [jump])

  prove every leg: Leg {
    if smaller.has(leg.from) { can_reach(jumps + [jump], leg.from.after(jump, leg.count)) }
  } by {
    reach.reach_extends(jumps, jump, leg.from, leg.count)
  }

  prove every target: Point {
    if can_reach(jumps + [jump], target) { is_line_away(smaller, jump, target) }
  }
}

// A Bezout's parts p and q, and its weights s and t.
spec data Trade { p: Int, q: Int, s: Int, t: Int }

spec fn values(identity: Bezout) -> Trade {
  Trade {
    p: identity.a_part.value(),
    q: identity.b_part.value(),
    s: identity.a_weight.value(),
    t: identity.b_weight.value(),
  }
}

spec fn Trade.fits(self, a: Int, b: Int, gcd: Int) -> Bool {
  a == gcd * @p and b == gcd * @q and @s * @p + @t * @q == 1
}

// These are the calculations of `with_jump`.
spec fn is_traded(
  before: Lattice,
  jump: Vector,
  after: Lattice,
  rows: Trade,
  columns: Trade,
  wraps: Int,
) -> Bool {
  level_x = rows.p * jump.x - rows.q * before.shift.value()
  rising_x = rows.s * before.shift.value() + rows.t * jump.x
  rows.fits(before.rise.value(), jump.y, after.rise.value())
    and columns.fits(before.period.value(), level_x, after.period.value())
    and rising_x == wraps * after.period.value() + after.shift.value()
}

// Each trade is a matrix whose determinant is 1, so a mix of the old vectors can be rewritten as a
// mix of the new ones, and the other way around.
proof fn trade_extends(
  before: Lattice,
  jump: Vector,
  after: Lattice,
  rows: Trade,
  columns: Trade,
  wraps: Int,
) {
  require is_traded(before, jump, after, rows, columns, wraps)
  claim after.is_extension(before, jump)

  prove every mix: Mix {
    is_line_away(before, jump, after.square_at(mix.level, mix.rising))
  } by {
    spec periods = mix.level - mix.rising * wraps
    spec level = periods * columns.s
    spec rising = mix.rising * rows.s - periods * columns.t * rows.q
    spec count = mix.rising * rows.t + periods * columns.t * rows.p
    prove before.square_at(level, rising).after(jump, count)
      == after.square_at(mix.level, mix.rising)
  }

  prove every leg: Leg {
    every mix: Mix {
      if before.square_at(mix.level, mix.rising) == leg.from {
        after.has(leg.from.after(jump, leg.count))
      }
    }
  } by {
    spec rising = mix.rising * rows.p + leg.count * rows.q
    spec levels = leg.count * rows.s - mix.rising * rows.t
    spec level = mix.level * columns.p + levels * columns.q + rising * wraps
    prove after.square_at(level, rising) == leg.from.after(jump, leg.count)
  }
}

// A period or a rise can only shrink once it's there, and starts as an area or a coordinate.
proof fn trade_is_bounded(
  before: Lattice,
  jump: Vector,
  rows: Trade,
  columns: Trade,
  rise: Int,
  period: Int,
) {
  spec shift = before.shift.value()
  spec level_x = rows.p * jump.x - rows.q * shift
  spec rising_x = rows.s * shift + rows.t * jump.x

  require rise >= 0, rows.fits(before.rise.value(), jump.y, rise), jump.y != 0 or rows.q == 0
  require period >= 0, columns.fits(before.period.value(), level_x, period)

  claim is_bounded(period, rising_x, rise)

  factors_are_no_larger(period, columns.q)
  prove magnitude(rows.p) < 1 << 63 and magnitude(rows.q) < 1 << 63
  if before.period.value() == 0 {
    prove magnitude(rows.p * jump.x) <= 1 << 126 and magnitude(rows.q * shift) <= 1 << 126
    if level_x == 0 { factors_are_no_larger(rows.p, rising_x) }
  }
}

proof fn factors_are_no_larger(a: Int, b: Int) {
  claim a == 0 or magnitude(b) <= magnitude(a * b)
  claim b == 0 or magnitude(a) <= magnitude(a * b)
}

// A lattice's basis vectors are multiples of those of any lattice that has them.
proof fn basis_is_no_finer(inner: Lattice, outer: Lattice) {
  require every target: Point {
    if inner.has(target) { outer.has(target) }
  }

  claim inner.rise.value() == 0 or 0 < outer.rise.value() <= inner.rise.value()
  claim inner.period.value() == 0 or 0 < outer.period.value() <= inner.period.value()

  has_mix(inner, 1, 0)
  has_mix(inner, 0, 1)
  prove outer.has(point(inner.period.value(), 0))
  prove outer.has(point(inner.shift.value(), inner.rise.value()))
}

proof fn normal_form_is_unique(one: Lattice, other: Lattice) {
  require every target: Point { one.has(target) == other.has(target) }
  claim one == other

  basis_is_no_finer(one, other)
  basis_is_no_finer(other, one)
  has_mix(one, 0, 1)
  prove other.has(point(one.shift.value(), one.rise.value()))
  prove one.shift.value() == other.shift.value()
  one.period.equals_by_value(other.period)
  one.shift.equals_by_value(other.shift)
  one.rise.equals_by_value(other.rise)
}
