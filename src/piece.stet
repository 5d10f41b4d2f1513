// A piece is a list of jumps, each of which can also be made in reverse.

// The lowest Int is left out, since it has no reverse.
pub type Coordinate = Int where it > Int.min_value()

// A jump, or the offset of one square from another. x runs to the right, and y runs up.
pub data Vector { x: Coordinate, y: Coordinate }

Vector is Shown {
  fn text(self) -> Text { "{@x},{@y}" }
}

pub data UnknownJump { word: Text }

pub table Leaper | short: Coordinate | long: Coordinate {
  wazir          | 0                 | 1
  ferz           | 1                 | 1
  dabbaba        | 0                 | 2
  knight         | 1                 | 2
  alfil          | 2                 | 2
  camel          | 1                 | 3
  zebra          | 2                 | 3
  giraffe        | 1                 | 4
}

pub fn Vector.reversed(self) -> Vector { Vector { x: -@x, y: -@y } }

// The text is the vector's two numbers in decimal, with the separator between them.
pub spec fn spells(text: [u8], separator: u8, vector: Vector) -> Bool {
  (x, rest) = text.cut(separator)
  rest is some(y) and parsed_int(x) == vector.x and parsed_int(y) == vector.y
}

// The jump goes m squares along either axis and n along the other, in any direction.
spec fn is_leap(jump: Vector, m: Int, n: Int) -> Bool {
  (is_as_far(jump.x, m) and is_as_far(jump.y, n)) or (is_as_far(jump.x, n) and is_as_far(jump.y, m))
}

spec fn is_as_far(a: Int, b: Int) -> Bool { a == b or a == -b }

// The word lets a piece make this jump.
spec fn stands_for(word: [u8], jump: Vector) -> Bool {
  opaque

  spells(word, ',', jump)
    or spells(word, ',', jump.reversed())
    or (any leap: Vector { spells(word, ':', leap) and is_leap(jump, leap.x, leap.y) })
    or any leaper: Leaper {
      word == leaper.name and is_leap(jump, leaper.short, leaper.long)
    }
}

spec fn allows(jumps: [Vector], jump: Vector) -> Bool {
  jumps.has(jump) or jumps.has(jump.reversed())
}

spec fn has_no_repeats(jumps: [Vector]) -> Bool {
  every at, jump in jumps { not allows(jumps[..at], jump) }
}

// Reads two numbers with a separator between them, as in "3,-1".
pub fn parse_vector(text: Str, separator: Ascii = ',') -> Vector? {
  claim every vector: Vector { (result == vector) == spells(text, separator, vector) }

  (x, y) = text.cut(separator)
  Vector { x: try parse_coordinate(x), y: try parse_coordinate(try y) }
}

fn parse_coordinate(text: Str) -> Coordinate? { Coordinate.of(try text.to_int()) }

// Returns the jumps that the words stand for, in order. A jump is left out if it or its reverse has
// come already.
pub fn parse_jumps(words: [Text]) -> List<Vector> {
  claim terminates
  claim never panics
  claim succeeds == every word in words {
    any jump: Vector { stands_for(word, jump) }
  }

  claim if succeeds {
    every jump: Vector {
      allows(result, jump) == any word in words { stands_for(word, jump) }
    }
  }

  claim if succeeds { has_no_repeats(result) }

  var jumps = Set<Vector>()
  for done, word in words {
    invariant has_no_repeats(jumps.keys())
    invariant every earlier in words[..done] {
      any jump: Vector { stands_for(earlier, jump) }
    }

    invariant every jump: Vector {
      allows(jumps.keys(), jump) == any earlier in words[..done] { stands_for(earlier, jump) }
    }

    named = parse_word(word) else fail UnknownJump { word }
    spec before = jumps.keys()
    for added, jump in named {
      invariant has_no_repeats(jumps.keys())
      invariant every other: Vector {
        allows(jumps.keys(), other) == (allows(before, other) or allows(named[..added], other))
      }

      spec kept = jumps.keys()
      if not jumps.has(jump.reversed()) { jumps.add(jump) }

      // Whether or not it was added, the piece can now make this jump, and no other new one.
      prove jumps.keys() == if allows(kept, jump) { kept } else { kept + [jump] }
    }
  }

  jumps.keys()
}

fn parse_word(word: Str) -> List<Vector>? {
  claim every jump: Vector {
    stands_for(word, jump) == (result is some(jumps) and allows(jumps, jump))
  }

  claim if result is some(jumps) { stands_for(word, jumps[0]) }

  if Leaper.from_name(word) is some(leaper) {
    return mirror_images(Vector { x: leaper.short, y: leaper.long })
  }

  if parse_vector(word, ':') is some(leap) { return mirror_images(leap) }
  [try parse_vector(word)]
}

// With their reverses, these are all eight ways to turn and mirror a leap.
pub fn mirror_images(leap: Vector) -> List<Vector> {
  claim every jump: Vector { allows(result, jump) == is_leap(jump, leap.x, leap.y) }

  Vector { x, y } = leap
  [leap, Vector { x, y: -y }, Vector { x: y, y: x }, Vector { x: y, y: -x }]
}
