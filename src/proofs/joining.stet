part of joining

spec fn is_on_grid(square: Point, spacing: Int) -> Bool {
  is_multiple(square.x, spacing) and is_multiple(square.y, spacing)
}

proof fn whole_board_has_unit_basis(lattice: Lattice) {
  claim (lattice.period.value() == 1 and lattice.rise.value() == 1)
    == every target: Point { lattice.has(target) }

  if lattice.period.value() == 1 and lattice.rise.value() == 1 {
    prove every target: Point { lattice.has(target) } by { has_mix(lattice, target.x, target.y) }
  } else {
    prove not (lattice.has(point(1, 0)) and lattice.has(point(0, 1)))
  }
}

proof fn lattice_is_on_grid(lattice: Lattice, spacing: Int, period: Int, shift: Int, rise: Int) {
  require lattice.period.value() == period * spacing
  require lattice.shift.value() == shift * spacing
  require lattice.rise.value() == rise * spacing
  claim every square: Point {
    if lattice.has(square) { is_on_grid(square, spacing) }
  }

  prove every mix: Mix {
    is_on_grid(lattice.square_at(mix.level, mix.rising), spacing)
  } by {
    product_is_multiple(mix.level * period + mix.rising * shift, spacing)
    product_is_multiple(mix.rising * rise, spacing)
  }
}

// If one jump led from the grid to both 1,0 and 0,1, the spacing would divide their determinant, 1.
proof fn coarse_grid_cannot_be_joined(jumps: [Vector], spacing: Int) {
  require spacing >= 0, spacing != 1
  require every square: Point {
    if can_reach(jumps, square) { is_on_grid(square, spacing) }
  }

  claim every extra: Vector { not reaches_everything(jumps + [extra]) }
  claim every jump in jumps { is_on_grid(point(jump.x, jump.y), spacing) }

  prove every at in 0..jumps.size { can_reach(jumps, point(jumps[at].x, jumps[at].y)) } by {
    reach.jump_is_reached(jumps, at)
  }

  prove every extra: Vector { not reaches_everything(jumps + [extra]) } by {
    reach.reach_splits(jumps, extra, point(1, 0))
    reach.reach_splits(jumps, extra, point(0, 1))
    prove every right: Leg {
      every up: Leg {
        not (is_on_grid(right.from, spacing)
          and is_on_grid(up.from, spacing)
          and right.from.after(extra, right.count) == point(1, 0)
          and up.from.after(extra, up.count) == point(0, 1))
      }
    } by {
      determinant_is_on_grid(right.from, up.from, spacing)
    }
  }
}

proof fn determinant_is_on_grid(a: Point, b: Point, spacing: Int) {
  require is_on_grid(a, spacing), is_on_grid(b, spacing), spacing >= 0, spacing != 1
  claim (1 - a.x) * (1 - b.y) != a.y * b.x

  prove every i: Multiple {
    every j: Multiple {
      every k: Multiple {
        if a.x == i.times * spacing and a.y == j.times * spacing and b.y == k.times * spacing {
          (1 - a.x) * (1 - b.y) != a.y * b.x
        }
      }
    }
  } by {
    prove spacing * (i.times + k.times - i.times * b.y + j.times * b.x) != 1
  }
}

// The piece goes up to the target's row, and then along it.
proof fn wazir_joins(jumps: [Vector]) {
  claim reaches_everything(jumps + piece.mirror_images(wazir))

  spec (up, down, right) = (Vector { x: 0, y: 1 }, Vector { x: 0, y: -1 }, Vector { x: 1, y: 0 })

  // Two of the mirror images are the same vector.
  prove jumps + piece.mirror_images(wazir) == jumps + [up] + [down] + [right] + [right]
  reach.start_is_reached(jumps)
  prove every target: Point { can_reach(jumps + [up] + [down] + [right] + [right], target) } by {
    reach.reach_extends(jumps, up, point(0, 0), target.y)
    reach.reach_extends(jumps + [up], down, point(0, target.y), 0)
    reach.reach_extends(jumps + [up] + [down], right, point(0, target.y), target.x)
    reach.reach_extends(jumps + [up] + [down] + [right], right, target, 0)
  }
}

// Two vectors whose determinant is 1 reach every square, by Cramer's rule.
proof fn unit_area_joins(jumps: [Vector], lattice: Lattice, extra: Vector) {
  spec (shift, rise) = (lattice.shift.value(), lattice.rise.value())

  require lattice.describes(jumps), shift * extra.y - rise * extra.x == 1

  claim reaches_everything(jumps + [extra])

  prove every target: Point { can_reach(jumps + [extra], target) } by {
    spec along = target.x * extra.y - target.y * extra.x
    spec across = shift * target.y - rise * target.x
    reach.reach_extends(jumps, extra, lattice.square_at(0, along), across)

    // Going along the line and then across it ends at the target.
    prove lattice.square_at(0, along).after(extra, across) == target
  }
}

proof fn standing_still_adds_nothing(jumps: [Vector]) {
  require not reaches_everything(jumps)
  claim none_joins_below(jumps, 1)

  spec still = Vector { x: 0, y: 0 }
  prove every target: Point {
    if can_reach(jumps + [still], target) { can_reach(jumps, target) }
  }
}

proof fn reverses_join_too(jumps: [Vector]) {
  claim every extra: Vector {
    if reaches_everything(jumps + [extra]) { reaches_everything(jumps + [extra.reversed()]) }
  } by {
    prove every target: Point { can_reach(jumps + [extra.reversed()], target) } by {
      reach.reach_splits(jumps, extra, target)
      prove every leg: Leg {
        if can_reach(jumps, leg.from) and leg.from.after(extra, leg.count) == target {
          can_reach(jumps + [extra.reversed()], target)
        }
      } by {
        reach.reach_extends(jumps, extra.reversed(), leg.from, -leg.count)
      }
    }
  }
}

// If a piece keeps to a line, a jump that joins the classes lands on the very next one.
proof fn joining_has_unit_area(jumps: [Vector], lattice: Lattice, extra: Vector) {
  spec (shift, rise) = (lattice.shift.value(), lattice.rise.value())
  spec area = shift * extra.y - rise * extra.x

  require lattice.describes(jumps), lattice.period.value() == 0, reaches_everything(jumps + [extra])

  claim magnitude(area) == 1

  reach.reach_splits(jumps, extra, point(1, 0))
  reach.reach_splits(jumps, extra, point(0, 1))
  prove every right: Leg {
    every up: Leg {
      every m: Mix {
        every n: Mix {
          if lattice.square_at(m.level, m.rising).after(extra, right.count) == point(1, 0)
              and lattice.square_at(n.level, n.rising).after(extra, up.count) == point(0, 1) {
            magnitude(area) == 1
          }
        }
      }
    }
  } by {
    // The square 1,0 0,1 has an area of 1, which is a multiple of this one.
    factor_of_one(area, m.rising * up.count - n.rising * right.count)
  }
}

// The jumps to the next line differ by multiples of the piece's own, and this one is the closest to
// being at right angles to it.
proof fn small_weights_are_shortest(jumps: [Vector], lattice: Lattice, extra: Vector) {
  spec (shift, rise) = (lattice.shift.value(), lattice.rise.value())
  spec (x, y) = (magnitude(extra.x), magnitude(extra.y))

  require lattice.describes(jumps), lattice.period.value() == 0
  require shift * extra.y - rise * extra.x == 1
  require x + y == 1 or (2 * x <= magnitude(shift) and 2 * y <= rise)

  claim none_joins_below(jumps, squared_length(extra))

  prove every other: Vector {
    if reaches_everything(jumps + [other]) { squared_length(extra) <= squared_length(other) }
  } by {
    joining_has_unit_area(jumps, lattice, other)
    if x + y == 1 {
      prove squared_length(extra) == 1
      prove other.x != 0 or other.y != 0
    } else {
      spec next = if shift * other.y - rise * other.x == 1 { other } else { other.reversed() }
      spec along = next.x * extra.y - next.y * extra.x
      prove shift * next.y - rise * next.x == 1
      prove next.x == extra.x + along * shift and next.y == extra.y + along * rise
      no_step_is_closer(extra.x, shift, along)
      no_step_is_closer(extra.y, rise, along)
      prove squared_length(next) == squared_length(other)
    }
  }
}

proof fn no_step_is_closer(start: Int, step: Int, count: Int) {
  require 2 * magnitude(start) <= magnitude(step)
  claim start * start <= (start + count * step) * (start + count * step)
}

proof fn factor_of_one(a: Int, b: Int) {
  require a * b == 1
  claim magnitude(a) == 1
}

proof fn only_root(n: Int, root: Int) {
  require root >= 0, root * root <= n * n < (root + 1) * (root + 1)
  claim magnitude(n) == root
}

// A jump x,1 turns the rising vector into a level one. It joins the classes if that's coprime to
// the period.
proof fn coprime_jump_joins(jumps: [Vector], lattice: Lattice, extra: Vector) {
  spec (period, shift, rise) = (lattice.period.value(), lattice.shift.value(), lattice.rise.value())

  require lattice.describes(jumps), extra.y == 1, are_coprime(period, shift - rise * extra.x)

  claim reaches_everything(jumps + [extra])

  spec (periods, levels) = coprime.weights(period, shift - rise * extra.x)
  prove every target: Point { can_reach(jumps + [extra], target) } by {
    spec across = target.x - target.y * extra.x
    spec from = lattice.square_at(across * periods, across * levels)
    spec count = target.y - across * levels * rise
    reach.reach_extends(jumps, extra, from, count)

    // The weights make a step of 1,0, which is taken `across` times.
    prove from.after(extra, count) == target
  }
}

proof fn short_jump_joins(jumps: [Vector], lattice: Lattice, slope: Bezout, common: Bezout) {
  spec (period, shift, rise) = (lattice.period.value(), lattice.shift.value(), lattice.rise.value())
  spec (factor, run, climb) = (slope.gcd.value(), slope.a_part.value(), slope.b_part.value())

  require lattice.describes(jumps), period > 0, shift == factor * run, rise == factor * climb
  require slope.a_weight.value() * run + slope.b_weight.value() * climb == 1
  require common.a_weight.value() * period + common.b_weight.value() * factor == 1

  claim not none_joins_below(jumps, search_limit)

  coprime.by_weights(period, factor, common.a_weight.value(), common.b_weight.value())
  coprime.by_weights(run, -climb, slope.a_weight.value(), -slope.b_weight.value())
  coprime.one_is_near(run, -climb, period)
  prove every x: Int {
    if -max_steps <= x <= max_steps and are_coprime(run + x * -climb, period) {
      not none_joins_below(jumps, search_limit)
    }
  } by {
    spec level = run + x * -climb
    spec (a, b) = coprime.weights(level, period)
    coprime.by_weights(level, period, a, b)
    coprime.with_product(period, factor, level)
    coprime_jump_joins(jumps, lattice, Vector { x, y: 1 })
    prove squared_length(Vector { x, y: 1 }) < search_limit
  }
}
