// These tests read back what's printed for generated pieces, and check it against the models.
import big { Nat }
import ./model { Far, Small, Words, factors, far, reaches }
import ./reader { blanks }

// The squares on which to try a sentence. The far ones are in the piece's reach, or just beside it.
fn probes(jumps: [Vector]) -> List<Far> {
  var end = far(Vector { x: 0, y: 0 })
  for jump in jumps {
    end = Far { x: end.x.add_int(jump.x), y: end.y.add_int(jump.y) }
  }

  near = model.nearby_squares().filter(square => square.y >= 0)
  near.map(square => Far { x: end.x.add_int(square.x), y: end.y.add_int(square.y) })
    + jumps.map(jump => far(jump))
}

fn expect_true_reach(text: Str, jumps: [Vector]) {
  conditions = reader.conditions(text)
  piece = jumps.map(jump => far(jump))
  for square in probes(jumps) {
    expect conditions.all(condition => condition.holds_at(square)) == reaches(piece, square)
  }
}

fn expect_true_basis(text: Str, piece: [Far]) {
  basis = if text == "none" { [] } else { reader.vectors(text) }
  expect basis.all(vector => reaches(piece, vector)) and piece.all(jump => reaches(basis, jump))

  // It's in Hermite normal form, of which each lattice has only one.
  level = basis.filter(vector => vector.y.is_zero() and vector.x.sign() > 0)
  rising = basis.filter(vector => vector.y.sign() > 0)
  expect basis == level + rising and level.size <= 1 and rising.size <= 1
  if basis is [first, second] {
    expect not second.x.negative and second.x.compare(first.x) < 0
  }
}

fn expect_true_class_count(text: Str, piece: [Far]) {
  area = factors(piece).area
  expect text == if area.is_zero() { "infinitely many" } else { area.decimal() }
}

fn expect_true_suggestion(text: Str, piece: [Far]) {
  one = Nat.from_u64(1)
  common = factors(piece).coordinate
  if factors(piece).area == one {
    expect text == "none is needed"
  } else if common.is_zero() {
    expect text == "no one jump is enough, since the piece can't move"
  } else if common != one {
    expect text == "no one jump is enough, since every coordinate is a multiple of {common}"
  } else {
    extra = reader.vectors(blanks(text, "_ would join all the classes")[0])
    expect extra.size == 1 and factors(piece + extra).area == one
  }
}

fn expect_true_description(jumps: [Vector]) {
  answer = describe(jumps)
  said = blanks(answer.text, """
    Jumps:      _ (and in reverse)
    Basis:      _
    Reaches:    _
    Classes:    _
    Extra jump: _

    """)

  piece = jumps.map(jump => far(jump))
  expect reader.vectors(said[0]) == piece and not answer.is_negative
  expect_true_basis(said[1], piece)
  expect_true_reach(said[2], jumps)
  expect_true_class_count(said[3], piece)
  expect_true_suggestion(said[4], piece)
}

test "every line of a description is true" (words: Words) {
  expect_true_description(model.jumps_of(words))
}

test "every line is true of each pair of short jumps" {
  a = Vector { x: each(-3..4), y: each(0..4) }
  for b in model.nearby_squares().filter(jump => jump.y >= 0) { expect_true_description([a, b]) }
}

test "a jump that was already in reach changes only the list of jumps" (
  words: Words,
  x: Small,
  y: Small,
) {
  jumps = model.jumps_of(words)
  extra = Vector { x, y }
  (before, after) = (describe(jumps).text, describe([extra] + jumps.reversed()).text)
  expect (before.lines()[1..] == after.lines()[1..])
    == reaches(jumps.map(jump => far(jump)), far(extra))
}

// The reason has to be true of every jump, and false of the offset, whose sum it has to give.
fn expect_true_reason(text: Str, jumps: [Vector], offset: Vector) {
  said = blanks(text, "For every jump, _, but for the offset {offset.x},{offset.y} it is _.\n")
  condition = reader.condition(said[0])
  expect jumps.all(jump => condition.holds_at(far(jump)))
  expect not condition.holds_at(far(offset))
  expect reader.number(said[1]) == condition.sum_at(far(offset))
}

fn expect_true_verdict(jumps: [Vector], target: Vector) {
  answer = reach(jumps, target)
  name = "{target.x},{target.y}"
  expect answer.is_negative != reaches(jumps.map(jump => far(jump)), far(target))
  if answer.is_negative {
    expect_true_reason(blanks(answer.text, "{name} can never be reached.\n_")[0], jumps, target)
  } else {
    said = blanks(answer.text, "{name} can be reached. The piece reaches _.\n")
    expect describe(jumps).text.contains("\nReaches:    {said[0]}\n")
  }
}

test "reach gives a true verdict, and a true reason" (words: Words, target: Vector) {
  jumps = model.jumps_of(words)
  for square in model.nearby_squares() + [target] { expect_true_verdict(jumps, square) }
}
