part of classes

// Each class's number is its place in the Map.
spec fn is_numbering(numbers: Map<Class, Size>) -> Bool {
  every at, entry in numbers.entry_list() { entry.value == at }
}

spec fn Class.has(self, lattice: Lattice, x: Int, y: Int) -> Bool {
  opaque

  @is_first_in(lattice) and lattice.has(point(x - @x.value(), y - @y.value()))
}

// Each number of row y is the place of its square's class.
spec fn is_numbered(classes: [Class], lattice: Lattice, y: Int, row: [Size]) -> Bool {
  every x, number in row { number < classes.size and classes[number].has(lattice, x, y) }
}

proof fn same_class(lattice: Lattice, a: Class, one: Point, b: Class, other: Point) {
  require a.has(lattice, one.x, one.y), b.has(lattice, other.x, other.y)
  claim (a == b) == lattice.has(point(other.x - one.x, other.y - one.y))

  spec from_a = point(one.x - a.x.value(), one.y - a.y.value())
  spec from_b = point(other.x - b.x.value(), other.y - b.y.value())
  spec between = point(other.x - one.x, other.y - one.y)
  has_difference(lattice, from_b, from_a)
  if lattice.has(between) { first_is_unique(lattice, a, b) }
}

proof fn numbers_are_exact(classes: [Class], lattice: Lattice, rows: [List<Size>]) {
  require every i, a in classes {
    every j, b in classes { i == j or a != b }
  }

  require every y, row in rows { is_numbered(classes, lattice, y, row) }
  claim every y, row in rows {
    every x, number in row {
      every other_y, other_row in rows {
        every other_x, other in other_row {
          (number == other) == lattice.has(point(other_x - x, other_y - y))
        }
      }
    }
  } by {
    same_class(lattice, classes[number], point(x, y), classes[other], point(other_x, other_y))
  }
}

// A piece on each square of a rectangle, by rows from 0,0.
spec fn block(width: Int, height: Int) -> Team {
  require width > 0, height > 0

  Team { squares: range_list(0, width * height).map(at => point(at % width, at / width)) }
}

spec fn Team.is_block_of(self, lattice: Lattice) -> Bool {
  (period, rise) = (lattice.period.value(), lattice.rise.value())
  period > 0
    and rise > 0
    and @squares.size == period * rise
    and every at, square in @squares { square == point(at % period, at / period) }
}

proof fn block_covers_board(jumps: [Vector], lattice: Lattice, team: Team) {
  require lattice.describes(jumps), team.is_block_of(lattice)
  claim team.covers_board(jumps)

  spec (period, shift, rise) = (lattice.period.value(), lattice.shift.value(), lattice.rise.value())
  prove every target: Point { team.reaches(jumps, target) } by {
    spec rising = target.y.floor_div(rise)
    spec level = (target.x - rising * shift).floor_div(period)
    spec home = point(target.x - rising * shift - level * period, target.y - rising * rise)
    spec at = home.y * period + home.x
    prove team.squares[at] == home
    has_mix(lattice, level, rising)
  }
}

proof fn block_never_meets(jumps: [Vector], lattice: Lattice, team: Team) {
  require lattice.describes(jumps), team.is_block_of(lattice)
  claim team.never_meets(jumps)

  prove every i, one in team.squares {
    every j, other in team.squares { i == j or not can_travel(jumps, one, other) }
  } by {
    has_nothing_short(lattice, point(other.x - one.x, other.y - one.y))
  }
}

proof fn has_nothing_short(lattice: Lattice, offset: Point) {
  require -lattice.period.value() < offset.x < lattice.period.value()
  require -lattice.rise.value() < offset.y < lattice.rise.value()
  claim if lattice.has(offset) { offset == point(0, 0) }
}

// Returns a number that's above `a * x + b * y` for each of the squares.
spec fn ceiling(squares: [Point], a: Int, b: Int) -> Int {
  claim result > 0 and every square in squares { a * square.x + b * square.y < result }

  last = squares.last() else return 1
  max(ceiling(squares[..squares.size - 1], a, b), a * last.x + b * last.y + 1)
}

// Each piece keeps to a line, and the lines are parallel, so there's a square beyond them all.
proof fn line_leaves_gaps(jumps: [Vector], lattice: Lattice, team: Team) {
  require lattice.describes(jumps), lattice.period.value() == 0 or lattice.rise.value() == 0
  claim not team.covers_board(jumps)

  spec (shift, rise) = (lattice.shift.value(), lattice.rise.value())
  spec (a, b) = if rise == 0 { (0, 1) } else { (rise, -shift) }
  spec far = ceiling(team.squares, a, b)
  spec beyond = if rise == 0 { point(0, far) } else { point(far, 0) }

  // No jump changes `a * x + b * y`, and no piece starts with one this large.
  prove a * beyond.x + b * beyond.y >= far
  prove every square in team.squares { not can_travel(jumps, square, beyond) }
}
