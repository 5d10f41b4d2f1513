// Sorts the squares of the endless board into classes that can't reach each other.
import big { Integer }
import ./board { Dimensions }
import ./exact { divide, whole }
import ./lattice { Lattice, has_difference, has_mix }
import ./piece { Vector }
import ./reach { Point, can_reach, point }

part proofs/classes

// A class, named by one of its squares.
pub data Class { x: Integer, y: Integer }

// Moves the square by basis vectors to the lowest row that it can get to, counting from 0, and then
// likewise along that row.
pub fn class_of(lattice: Lattice, square: Vector) -> Class {
  claim result.is_first_in(lattice)
  claim lattice.has(point(square.x - result.x.value(), square.y - result.y.value()))

  rows = divide(whole(square.y), lattice.rise)
  columns = divide(whole(square.x).sub(rows.quotient.mul(lattice.shift)), lattice.period)
  proof has_mix(lattice, columns.quotient.value(), rows.quotient.value())
  Class { x: columns.remainder, y: rows.remainder }
}

// Two squares are in the same class exactly when the piece can get from one to the other.
pub proof fn classes_are_exact(jumps: [Vector], one: Vector, other: Vector) {
  claim (class_of(Lattice.of(jumps), one) == class_of(Lattice.of(jumps), other))
    == can_reach(jumps, point(other.x - one.x, other.y - one.y))

  spec lattice = Lattice.of(jumps)
  spec (a, b) = (class_of(lattice, one), class_of(lattice, other))
  same_class(lattice, a, point(one.x, one.y), b, point(other.x, other.y))
}

// The number of each square's class, by rows from 0,0, and how many numbers that takes.
pub data Coloring { rows: List<List<Size>>, shown: Size }

// Numbers the classes in a rectangle from 0, in the order that they appear.
pub fn coloring(lattice: Lattice, size: Dimensions) -> Coloring {
  claim result.rows.size == size.height and every row in result.rows { row.size == size.width }

  // Two squares have the same number exactly when they're in the same class.
  claim every y, row in result.rows {
    every x, number in row {
      every other_y, other_row in result.rows {
        every other_x, other in other_row {
          (number == other) == lattice.has(point(other_x - x, other_y - y))
        }
      }
    }
  }

  // The numbers that appear are just those below `shown`.
  claim every number: Size {
    (number < result.shown) == any row in result.rows { row.has(number) }
  }

  var numbers = Map<Class, Size>(), rows = List<List<Size>>()
  for y in 0..size.height {
    invariant rows.size == y and every row in rows { row.size == size.width }
    invariant is_numbering(numbers)

    var row = List<Size>()
    row.reserve(size.width)
    for x in 0..size.width {
      invariant row.size == x
        and is_numbering(numbers)
        and is_numbered(numbers.keys(), lattice, y, row)

      // A new class leaves the numbers of the rows below as they were.
      invariant every earlier, done in rows { is_numbered(numbers.keys(), lattice, earlier, done) }
      invariant every number: Size {
        (number < numbers.size) == (row.has(number) or any done in rows { done.has(number) })
      }

      row.push(number_of(edit numbers, class_of(lattice, Vector { x, y })))
    }

    rows.push(row)
  }

  proof numbers_are_exact(numbers.keys(), lattice, rows)
  Coloring { rows, shown: numbers.size }
}

// Gives the class the next number, unless it has one.
fn number_of(edit numbers: Map<Class, Size>, class: Class) -> Size {
  proved require is_numbering(numbers)
  claim is_numbering(numbers) and numbers.keys().get(result) == class
  claim (old numbers).keys().is_prefix_of(numbers.keys())
  claim numbers.size == max(old numbers.size, result + 1) and result <= old numbers.size

  unused = numbers.size
  numbers.get_or_insert(class, unused)
}

// Some pieces of one kind, on the endless board.
pub spec data Team { squares: List<Point> }

spec fn can_travel(jumps: [Vector], from: Point, to: Point) -> Bool {
  can_reach(jumps, point(to.x - from.x, to.y - from.y))
}

spec fn Team.reaches(self, jumps: [Vector], target: Point) -> Bool {
  opaque

  any square in @squares { can_travel(jumps, square, target) }
}

spec fn Team.covers_board(self, jumps: [Vector]) -> Bool {
  every target: Point { @reaches(jumps, target) }
}

spec fn Team.never_meets(self, jumps: [Vector]) -> Bool {
  every i, one in @squares {
    every j, other in @squares { i == j or not can_travel(jumps, one, other) }
  }
}

// The count is the size of a team that has one piece in each class. If there's no count, no team is
// large enough.
pub proof fn class_count_is_exact(jumps: [Vector]) {
  claim match Lattice.of(jumps).class_count() {
    some(count) => any team: Team {
      team.squares.size == count.value() and team.covers_board(jumps) and team.never_meets(jumps)
    }
    none => every team: Team { not team.covers_board(jumps) }
  }

  spec lattice = Lattice.of(jumps)
  if lattice.period.value() > 0 and lattice.rise.value() > 0 {
    spec team = block(lattice.period.value(), lattice.rise.value())
    block_covers_board(jumps, lattice, team)
    block_never_meets(jumps, lattice, team)
  } else {
    prove every team: Team { not team.covers_board(jumps) } by {
      line_leaves_gaps(jumps, lattice, team)
    }
  }
}

spec fn Class.is_first_in(self, lattice: Lattice) -> Bool {
  (lattice.period.value() == 0 or 0 <= @x.value() < lattice.period.value())
    and (lattice.rise.value() == 0 or 0 <= @y.value() < lattice.rise.value())
}

proof fn first_is_unique(lattice: Lattice, a: Class, b: Class) {
  require a.is_first_in(lattice), b.is_first_in(lattice)
  require lattice.has(point(b.x.value() - a.x.value(), b.y.value() - a.y.value()))
  claim a == b

  a.x.equals_by_value(b.x)
  a.y.equals_by_value(b.y)
}
