// Slow and obvious answers to test against, which use none of the program's logic.
import big { Integer, Nat }
import ./board { Square }
import ./piece { Vector }

pub type Small = Int where -4 <= it <= 4
pub type SmallPiece = List<(Small, Small)> where it.size <= 4

pub fn vectors(pairs: [(Small, Small)]) -> List<Vector> { pairs.map(((x, y)) => Vector { x, y }) }

// The squares that are at most 4 from 0,0 in each direction.
pub fn nearby_squares() -> List<Vector> {
  var squares = List<Vector>()
  for x in -4..=4 {
    for y in -4..=4 { squares.push(Vector { x, y }) }
  }

  squares
}

// Returns the squares that a small piece reaches from 0,0 without going more than 20 away. That has
// each nearby square that it can reach at all: by Steinitz's lemma, the jumps of a route can be put
// in an order that stays within four jumps of the straight line.
pub fn flood(jumps: [Vector]) -> Set<Vector> {
  var reached = Set.of([Vector { x: 0, y: 0 }]), waiting = reached.keys()
  while waiting.pop() is some(square) {
    for jump in jumps {
      for sign in [1, -1] {
        next = Vector { x: square.x + sign * jump.x, y: square.y + sign * jump.y }
        if max(next.x.abs(), next.y.abs()) <= 20 and not reached.has(next) {
          reached.add(next)
          waiting.push(next)
        }
      }
    }
  }

  reached
}

// A square or a jump that may be too far for 64 bits, as a basis vector can be.
pub data Far { x: Integer, y: Integer }

pub fn far(vector: Vector) -> Far {
  Far { x: Integer.from_int(vector.x), y: Integer.from_int(vector.y) }
}

pub fn far_jumps(jumps: [Vector]) -> List<Far> { jumps.map(jump => far(jump)) }

// The common factor of some jumps' coordinates, and that of the areas that their pairs span. If the
// area isn't 0, it's the number of classes.
pub data Factors { coordinate: Nat, area: Nat }

pub fn factors(jumps: [Far]) -> Factors {
  var coordinate = Nat.zero(), area = Nat.zero()
  for at, a in jumps {
    coordinate = coordinate.gcd(a.x.magnitude).gcd(a.y.magnitude)
    for b in jumps[..at] { area = area.gcd(a.x.mul(b.y).sub(a.y.mul(b.x)).magnitude) }
  }

  Factors { coordinate, area }
}

// A jump to a square that's out of reach would change one of the factors, and no other jump would.
// Unlike a flood, this works for jumps of any size.
pub fn reaches(jumps: [Far], target: Far) -> Bool { factors(jumps + [target]) == factors(jumps) }

test "the two models of the endless board agree" (pairs: SmallPiece) {
  jumps = vectors(pairs)
  reached = flood(jumps)
  for square in nearby_squares() {
    expect reaches(far_jumps(jumps), far(square)) == reached.has(square)
  }
}

// What a user might write for a jump.
pub type Word = short(Small, Small) | long(Vector) | leap(Small, Small) | name(Known)

pub type Words = List<Word> where 1 <= it.size <= 3

// These come from the literature of fairy chess, and not from the program's own table.
pub table Known | across: Int | up: Int {
  wazir         | 1           | 0
  dabbaba       | 2           | 0
  ferz          | 1           | 1
  knight        | 2           | 1
  camel         | 3           | 1
  giraffe       | 4           | 1
  alfil         | 2           | 2
  zebra         | 3           | 2
}

pub fn spelled(words: [Word]) -> List<Text> {
  words.map(word => match word {
    :short(x, y) => "{x},{y}"
    :long(vector) => "{vector.x},{vector.y}"
    :leap(m, n) => "{m}:{n}"
    :name(known) => "{known.name}"
  })
}

// Returns the jumps that the words stand for, though not always their reverses.
pub fn jumps_of(words: [Word]) -> List<Vector> {
  words.flat_map(word => match word {
    :short(x, y) => [Vector { x, y }]
    :long(vector) => [vector]
    :leap(m, n) => leaps(m, n)
    :name(known) => leaps(known.across, known.up)
  })
}

pub fn leaps(m: Int, n: Int) -> List<Vector> {
  wanted = [m.abs(), n.abs()].sorted()
  nearby_squares().filter(jump => jump.y >= 0 and [jump.x.abs(), jump.y].sorted() == wanted)
}

pub fn with_reverses(jumps: [Vector]) -> Set<Vector> {
  Set.of(jumps + jumps.map(jump => Vector { x: -jump.x, y: -jump.y }))
}

pub fn offset(start: Square, end: Square) -> Vector {
  Vector { x: end.x - start.x, y: end.y - start.y }
}

pub fn is_one_jump(jumps: [Vector], a: Square, b: Square) -> Bool {
  jumps.has(offset(a, b)) or jumps.has(offset(b, a))
}

// Returns the flat jumps that a piece has in effect on a cylinder: each of its own, less any number
// of laps, that's then narrower than the board.
pub fn round_the_join(jumps: [Vector], width: Int) -> List<Vector> {
  var unrolled = List<Vector>()
  for jump in jumps {
    for x in 1 - width..width {
      if (i128(jump.x) - i128(x)) % i128(width) == 0 { unrolled.push(Vector { x, y: jump.y }) }
    }
  }

  unrolled
}

// Improves every distance by every jump, until none changes.
pub fn slow_distances(jumps: [Vector], squares: [Square], start: Square) -> Map<Square, Int> {
  var best = Map.of_pairs([(start, 0)])
  loop {
    before = copy best
    for a, distance in before {
      for b in squares.filter(square => is_one_jump(jumps, a, square)) {
        best[b] = min(best.get(b) else distance + 1, distance + 1)
      }
    }

    if best == before { return best }
  }
}

// Starts with each square by itself, and merges the two groups at the ends of every jump. If the
// squares are in order, so are the regions, and the squares of each.
pub fn slow_regions(jumps: [Vector], squares: [Square]) -> List<List<Square>> {
  var groups = List.filled_by(squares.size, at => at)
  for i, a in squares {
    for j, b in squares[..i] {
      if groups[i] != groups[j] and is_one_jump(jumps, a, b) {
        (kept, merged) = (min(groups[i], groups[j]), max(groups[i], groups[j]))
        groups = groups.map(group => if group == merged { kept } else { group })
      }
    }
  }

  var regions = Map<Int, List<Square>>()
  for at, square in squares { regions.get_or_insert(groups[at], []).push(square) }
  regions.values()
}

// Returns the fewest jumps between each two squares of a region, by Floyd and Warshall's method.
pub fn slow_lengths(jumps: [Vector], region: [Square]) -> List<List<Int>> {
  var lengths = region.map(a => region.map(b => {
    if a == b { 0 } else if is_one_jump(jumps, a, b) { 1 } else { region.size }
  }))

  for stop in 0..region.size {
    for a in 0..region.size {
      for b in 0..region.size {
        lengths[a][b] = min(lengths[a][b], lengths[a][stop] + lengths[stop][b])
      }
    }
  }

  lengths
}

// Tries adding every leap M:N whose parts are up to the limit, and returns those that leave one
// region, in the order that they should be listed.
pub fn slow_joining_leaps(jumps: [Vector], squares: [Square], limit: Int) -> List<(Int, Int)> {
  var found = List<(Int, Int)>()
  for length_squared in 0..=2 * limit * limit {
    for m in 0..=limit {
      for n in m..=limit {
        if m * m + n * n != length_squared { continue }
        added = [(m, n), (-m, n), (n, m), (-n, m)].map(((x, y)) => Vector { x, y })
        if slow_regions(jumps + added, squares).size == 1 { found.push((m, n)) }
      }
    }
  }

  found
}

pub type Short = Int where 1 <= it <= 6

// A wide board has columns past z, and a tall one has rows past 9.
pub type Shape = small(Short, Short) | wide | tall

pub fn Shape.sides(self) -> (Int, Int) {
  match self {
    :small(width, height) => (width, height)
    :wide => (28, 2)
    :tall => (3, 11)
  }
}

// A board and a square to start on, which is never a hole. Both pick from the squares by number.
pub data Sketch { shape: Shape, holes: List<u8>, pick: u8 }

fn Sketch.square_at(self, number: Int) -> Square {
  (width, height) = @shape.sides()
  Square { x: number % width, y: number / width % height }
}

pub fn Sketch.start(self) -> Square { @square_at(@pick) }

// Returns the squares that aren't holes, by rows from the bottom.
pub fn Sketch.squares(self) -> List<Square> {
  (width, height) = @shape.sides()
  holes = @holes.map(number => @square_at(number))
  List
    .filled_by(width * height, number => @square_at(number))
    .filter(square => square == @start() or not holes.has(square))
}

pub fn Sketch.drawing(self) -> Text {
  (width, height) = @shape.sides()
  squares = @squares()
  var text = ""
  for y in reverse 0..height {
    for x in 0..width {
      text.add(if squares.has(Square { x, y }) { "." } else { "#" })
    }

    text.add("\n")
  }

  text
}

// Returns the number of the first line that's badly drawn or unevenly spaced.
pub fn first_line_at_fault(drawing: Str) -> Int? {
  // Cut at its marks, a line falls into its indent, its gaps and what's left at its end.
  lines = drawing.lines().map(line => line.replace("#", ".").split_text(".").map(part => "{part}"))
  is_blank = drawing.lines().map(line => line.replace("\t", "").replace(" ", "") == "")
  var rows = List<List<Text>>(), gaps = Set<Text>()
  for at, parts in lines {
    if is_blank[at] {
      if not rows.is_empty() and is_blank[at..].has(false) { return at + 1 }
      continue
    }

    if parts.join("").replace("\t", "").replace(" ", "") != "" { return at + 1 }
    rows.push(parts)
    gaps.extend(parts[1..parts.size - 1])
    if parts.size != rows[0].size or parts[0] != rows[0][0] or gaps.size > 1 { return at + 1 }
  }

  none
}

pub fn column_name(x: Int) -> Text {
  alphabet = "a b c d e f g h i j k l m n o p q r s t u v w x y z".split_text(" ")
  if x < 26 { alphabet[x] } else { alphabet[x / 26 - 1] + alphabet[x % 26] }
}

pub fn square_name(square: Square) -> Text { "{column_name(square.x)}{square.y + 1}" }
