part of joining

spec fn is_on_grid(square: Point, spacing: Int) -> Bool {
  is_multiple(square.x, spacing) and is_multiple(square.y, spacing)
}

proof fn whole_board_has_unit_basis(lattice: Lattice) {
  claim (lattice.period.value() == 1 and lattice.rise.value() == 1)
    == every target: Point { lattice.has(target) }

  if lattice.period.value() == 1 and lattice.rise.value() == 1 {
    prove every target: Point { lattice.has(target) } by { has_mix(lattice, target.x, target.y) }
  } else {
    prove not (lattice.has(point(1, 0)) and lattice.has(point(0, 1)))
  }
}

proof fn lattice_is_on_grid(lattice: Lattice, spacing: Int, period: Int, shift: Int, rise: Int) {
  require lattice.period.value() == period * spacing
  require lattice.shift.value() == shift * spacing
  require lattice.rise.value() == rise * spacing
  claim every square: Point {
    if lattice.has(square) { is_on_grid(square, spacing) }
  }

  prove every mix: Mix {
    is_on_grid(lattice.square_at(mix.level, mix.rising), spacing)
  } by {
    product_is_multiple(mix.level * period + mix.rising * shift, spacing)
    product_is_multiple(mix.rising * rise, spacing)
  }
}

// If one jump led from the grid to both 1,0 and 0,1, the spacing would divide their determinant, 1.
proof fn coarse_grid_cannot_be_joined(jumps: [Vector], spacing: Int) {
  require spacing >= 0, spacing != 1
  require every square: Point {
    if can_reach(jumps, square) { is_on_grid(square, spacing) }
  }

  claim every extra: Vector { not reaches_everything(jumps + [extra]) }
  claim every jump in jumps { is_on_grid(point(jump.x, jump.y), spacing) }

  prove every at in 0..jumps.size { can_reach(jumps, point(jumps[at].x, jumps[at].y)) } by {
    reach.jump_is_reached(jumps, at)
  }

  prove every extra: Vector { not reaches_everything(jumps + [extra]) } by {
    reach.reach_splits(jumps, extra, point(1, 0))
    reach.reach_splits(jumps, extra, point(0, 1))
    prove every right: Leg {
      every up: Leg {
        not (is_on_grid(right.from, spacing)
          and is_on_grid(up.from, spacing)
          and right.from.after(extra, right.count) == point(1, 0)
          and up.from.after(extra, up.count) == point(0, 1))
      }
    } by {
      determinant_is_on_grid(right.from, up.from, spacing)
    }
  }
}

proof fn determinant_is_on_grid(a: Point, b: Point, spacing: Int) {
  require is_on_grid(a, spacing), is_on_grid(b, spacing), spacing >= 0, spacing != 1
  claim (1 - a.x) * (1 - b.y) != a.y * b.x

  prove every i: Multiple {
    every j: Multiple {
      every k: Multiple {
        if a.x == i.times * spacing and a.y == j.times * spacing and b.y == k.times * spacing {
          (1 - a.x) * (1 - b.y) != a.y * b.x
        }
      }
    }
  } by {
    prove spacing * (i.times + k.times - i.times * b.y + j.times * b.x) != 1
  }
}

// Two vectors whose determinant is 1 reach every square, by Cramer's rule.
proof fn unit_area_joins(jumps: [Vector], lattice: Lattice, extra: Vector) {
  spec (shift, rise) = (lattice.shift.value(), lattice.rise.value())

  require lattice.describes(jumps), shift * extra.y - rise * extra.x == 1

  claim reaches_everything(jumps + [extra])

  prove every target: Point { can_reach(jumps + [extra], target) } by {
    spec along = target.x * extra.y - target.y * extra.x
    spec across = shift * target.y - rise * target.x
    reach.reach_extends(jumps, extra, lattice.square_at(0, along), across)

    // Going along the line and then across it ends at the target.
    prove lattice.square_at(0, along).after(extra, across) == target
  }
}
