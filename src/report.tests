// These tests read back what's printed for generated pieces, and check it against the models.
import big { Nat }
import ./model { Far, Shape, Sketch, Small, Words, factors, far, far_jumps, reaches, square_name }
import ./reader { blanks }
import ./test_boards { board_of }

// The squares on which to try a sentence. The far ones are in the piece's reach, or just beside it.
fn probes(jumps: [Vector]) -> List<Far> {
  var end = far(Vector { x: 0, y: 0 })
  for jump in jumps {
    end = Far { x: end.x.add_int(jump.x), y: end.y.add_int(jump.y) }
  }

  near = model.nearby_squares().filter(square => square.y >= 0)
  near.map(square => Far { x: end.x.add_int(square.x), y: end.y.add_int(square.y) })
    + far_jumps(jumps)
}

fn expect_true_reach(text: Str, jumps: [Vector]) {
  conditions = reader.conditions(text)
  piece = far_jumps(jumps)
  for square in probes(jumps) {
    expect conditions.all(condition => condition.holds_at(square)) == reaches(piece, square)
  }
}

fn expect_true_basis(text: Str, piece: [Far]) {
  basis = if text == "none" { [] } else { reader.vectors(text) }
  expect basis.all(vector => reaches(piece, vector)) and piece.all(jump => reaches(basis, jump))

  // It's in Hermite normal form, of which each lattice has only one.
  level = basis.filter(vector => vector.y.is_zero() and vector.x.sign() > 0)
  rising = basis.filter(vector => vector.y.sign() > 0)
  expect basis == level + rising and level.size <= 1 and rising.size <= 1
  if basis is [first, second] {
    expect not second.x.negative and second.x.compare(first.x) < 0
  }
}

fn expect_true_class_count(text: Str, piece: [Far]) {
  area = factors(piece).area
  expect text == if area.is_zero() { "infinitely many" } else { area.decimal() }
}

fn expect_true_suggestion(text: Str, piece: [Far]) {
  one = Nat.from_u64(1)
  common = factors(piece).coordinate
  leap = "0:1 would join all the classes; no one vector would"
  if factors(piece).area == one {
    expect text == "none is needed"
  } else if common.is_zero() {
    expect text == "{leap}, since the piece can't move"
  } else if common != one {
    expect text == "{leap}, since every coordinate is a multiple of {common}"
  } else {
    extra = reader.vectors(blanks(text, "_ would join all the classes")[0])
    expect extra.size == 1 and factors(piece + extra).area == one
  }
}

fn expect_true_description(jumps: [Vector]) {
  answer = describe(jumps)
  said = blanks(answer.text, """
    Jumps:      _ (and in reverse)
    Basis:      _
    Reaches:    _
    Classes:    _
    Extra jump: _

    """)

  piece = far_jumps(jumps)
  expect reader.vectors(said[0]) == piece and not answer.is_negative
  expect_true_basis(said[1], piece)
  expect_true_reach(said[2], jumps)
  expect_true_class_count(said[3], piece)
  expect_true_suggestion(said[4], piece)
}

test "every line of a description is true" (words: Words) {
  expect_true_description(model.jumps_of(words))
}

test "every line is true of each pair of short jumps" {
  a = Vector { x: each(-3..4), y: each(0..4) }
  for b in model.nearby_squares().filter(jump => jump.y >= 0) { expect_true_description([a, b]) }
}

test "a jump that was already in reach changes only the list of jumps" (
  words: Words,
  x: Small,
  y: Small,
) {
  jumps = model.jumps_of(words)
  extra = Vector { x, y }
  (before, after) = (describe(jumps).text, describe([extra] + jumps.reversed()).text)
  expect (before.lines()[1..] == after.lines()[1..]) == reaches(far_jumps(jumps), far(extra))
}

// The reason has to be true of every jump, and false of the offset, whose sum it has to give.
fn expect_true_reason(text: Str, jumps: [Vector], offset: Vector) {
  said = blanks(text, "For every jump, _, but for the offset {offset.x},{offset.y} it is _.\n")
  condition = reader.condition(said[0])
  expect jumps.all(jump => condition.holds_at(far(jump)))
  expect not condition.holds_at(far(offset))
  expect reader.number(said[1]) == condition.sum_at(far(offset))
}

fn expect_true_verdict(jumps: [Vector], target: Vector) {
  answer = reach(jumps, target)
  name = "{target.x},{target.y}"
  expect answer.is_negative != reaches(far_jumps(jumps), far(target))
  if answer.is_negative {
    expect_true_reason(blanks(answer.text, "{name} can never be reached.\n_")[0], jumps, target)
  } else {
    said = blanks(answer.text, "{name} can be reached. The piece reaches _.\n")
    expect describe(jumps).text.contains("\nReaches:    {said[0]}\n")
  }
}

test "reach gives a true verdict, and a true reason" (words: Words, target: Vector) {
  jumps = model.jumps_of(words)
  for square in model.nearby_squares() + [target] { expect_true_verdict(jumps, square) }
}

test "two squares have the same letter just if the piece can travel between them" (
  words: Words,
  shape: Shape,
) {
  jumps = model.jumps_of(words)
  piece = far_jumps(jumps)
  (width, height) = shape.sides()
  answer = colors(jumps, Dimensions { width, height }, false)
  said = blanks(answer.text, """
    _

    The piece can travel between squares that have the same letter, and no others.
    Classes: _ (_ shown)

    """)

  labels = reader.labels(said[0])
  expect labels.size == width * height and not answer.is_negative

  // Each square is compared with the first one of every letter so far.
  var firsts = Map<Text, Vector>()
  for y in 0..height {
    for x in 0..width {
      label = labels.get(("{x}", "{y}")) else panic("{x},{y} isn't drawn")
      for other, first in firsts {
        expect (other == label) == reaches(piece, far(Vector { x: x - first.x, y: y - first.y }))
      }

      if not firsts.has(label) { firsts[label] = Vector { x, y } }
    }
  }

  for at, label in firsts.keys().first_items(28) {
    expect label == model.column_name(at).upper_ascii()
  }

  expect_true_class_count(said[1], piece)
  expect said[2] == "{firsts.size}"
}

test "the columns widen just when a class needs two letters" {
  height = each(26, 27, 28)
  text = colors([Vector { x: 1, y: 0 }], Dimensions { width: 1, height }, false).text
  labels = reader.labels(text.cut_text("\n\n").0).values().reversed()
  expect labels == List.filled_by(height, y => model.column_name(y).upper_ascii())
  expect text.contains(if height > 26 { "\n 0   A\n" } else { "\n 0  A\n" })
}

test "paint changes no letter, and a class has one paint of twelve" (words: Words, shape: Shape) {
  jumps = model.jumps_of(words)
  (width, height) = shape.sides()
  parts = colors(jumps, Dimensions { width, height }, true).text.split_text("\u{1b}[30;48;5;")
  var plain = "{parts[0]}", paints = Map<Text, Text>()
  for part in parts[1..] {
    said = blanks(part, "_m_\u{1b}[0m_")
    expect paints.get_or_insert("{said[1].trim()}", said[0]) == said[0]
    plain.add(said[1] + said[2])
  }

  expect parts.size - 1 == width * height
  expect plain == colors(jumps, Dimensions { width, height }, false).text
  expect Set.of(paints.values()).size == min(paints.size, 12)
}

// The jumps as they look on the flat map. Round the join, even standing still can be a whole lap.
fn jumps_on(words: Words, sketch: Sketch, wraps: Bool) -> List<Vector> {
  jumps = model.jumps_of(words)
  if not wraps { return jumps }
  width = sketch.shape.sides().0
  jumps + model.round_the_join(jumps, width) + [Vector { x: width, y: 0 }]
}

// Takes a refusal at its word: it has to be true of the place that it names, whatever was searched.
// Returns that place.
fn expect_true_refusal(text: Str, jumps: [Vector], start: Square, end: Square) -> Text {
  (from, to, offset) = (square_name(start), square_name(end), model.offset(start, end))
  is_cut_off = text.contains(" is cut off ")
  said = if is_cut_off {
    blanks(text, "{to} is cut off from {from} by the edges. The endless _ has a route.\n")
  } else {
    blanks(text, "{to} can never be reached from {from}, on any _.\n_")
  }

  var steps = copy jumps
  if said[0] == "board" {
    expect reach(jumps, offset).is_negative != is_cut_off
  } else {
    width = blanks(said[0], "cylinder of width _")[0].to_int() else panic("{said[0]} has no width")
    steps += model.round_the_join(jumps, width) + [Vector { x: width, y: 0 }]
  }

  expect reaches(far_jumps(steps), far(offset)) == is_cut_off
  if not is_cut_off { expect_true_reason(said[1], steps, offset) }
  said[0]
}

test "a printed route is legal and shortest, and a refusal is true" (words: Words, sketch: Sketch) {
  wraps = each(false, true)
  jumps = jumps_on(words, sketch, wraps)
  (start, squares) = (sketch.start(), sketch.squares())
  by_name = Map.of(squares, square => (square_name(square), square))
  distances = model.slow_distances(jumps, squares, start)
  for end in squares {
    answer = route(model.jumps_of(words), board_of(sketch, wraps), start, end)
    expect answer.is_negative != distances.has(end)
    if distances.get(end) is some(distance) {
      said = blanks(answer.text, "_: _\n")
      walk = said[1].split_text(" ").map(name => by_name.get(name) else panic("{name} is off"))
      expect reader.count(said[0], "jump") == distance and walk.size == distance + 1
      expect walk.first() == start and walk.last() == end
      for at in 1..walk.size { expect model.is_one_jump(jumps, walk[at - 1], walk[at]) }
    } else {
      place = expect_true_refusal(answer.text, model.jumps_of(words), start, end)
      expect place == if wraps { "cylinder of width {sketch.shape.sides().0}" } else { "board" }
    }
  }
}

test "every mark and total of a map is true" (words: Words, sketch: Sketch) {
  wraps = each(false, true)
  jumps = jumps_on(words, sketch, wraps)
  (start, squares) = (sketch.start(), sketch.squares())
  answer = map(model.jumps_of(words), board_of(sketch, wraps), start)
  said = blanks(answer.text, """
    _

    Reached from {square_name(start)}: _, in at most _
    In other classes (.): _
    Cut off by the edges (x): _

    """)

  distances = model.slow_distances(jumps, squares, start)
  missed = squares.filter(square => not distances.has(square))
  cut_off = missed.filter(square => { reaches(far_jumps(jumps), far(model.offset(start, square))) })

  (width, height) = sketch.shape.sides()
  labels = reader.labels(said[0])
  expect labels.size == width * height and not answer.is_negative
  for y in 0..height {
    for x in 0..width {
      square = Square { x, y }
      label = labels.get((model.column_name(x), "{y + 1}")) else panic("{x},{y} isn't drawn")
      expect (label == "#") == not squares.has(square)
      expect (label == "x") == cut_off.has(square)
      expect (label == ".") == (missed.has(square) and not cut_off.has(square))
      expect label.to_int() == distances.get(square)
    }
  }

  expect reader.count(said[1], "square") == distances.size
  expect reader.count(said[2], "jump") == distances.values().max()
  expect reader.count(said[3], "square") == missed.size - cut_off.size
  (count, listed) = said[4].cut_text(": ")
  expect reader.count(count, "square") == cut_off.size
  expect (listed else "") == cut_off.map(square => square_name(square)).join(" ")
}

fn region_name(number: Int) -> Text { model.column_name(number).upper_ascii() }

// Returns the picture that `regions` prints for the sketch, and the lines below it.
fn regions_parts(jumps: [Vector], sketch: Sketch) -> (Text, List<Text>) {
  answer = regions(jumps, board_of(sketch), false)
  expect not answer.is_negative
  said = blanks(answer.text, "_\n\n_")
  expect said[1].ends_with("\n")
  (said[0], said[1].lines().map(line => "{line}"))
}

test "each region has its own letter, in order, and a hole has none" (
  words: Words,
  sketch: Sketch,
) {
  jumps = model.jumps_of(words)
  (drawing, lines) = regions_parts(jumps, sketch)
  expected = model.slow_regions(jumps, sketch.squares())
  expect lines[0] == "Regions: {expected.size}"

  (width, height) = sketch.shape.sides()
  labels = reader.labels(drawing)
  expect labels.size == width * height
  expect labels.values().count(label => label == "#") == width * height - sketch.squares().size
  for number, region in expected {
    for square in region {
      expect labels.get((model.column_name(square.x), "{square.y + 1}")) == region_name(number)
    }
  }
}

test "regions are lettered and painted as classes are, where they're the same" {
  (height, is_painted) = (each(1, 13, 26, 27), each(false, true))
  (jumps, size) = ([Vector { x: 1, y: 0 }], Dimensions { width: 2, height })
  drawn = regions(jumps, Board.rectangle(size), is_painted).text.lines()
  for at, line in colors(jumps, size, is_painted).text.lines()[..height] {
    // The rows are named differently.
    expect drawn[at].trim_start().cut(' ').1 == line.trim_start().cut(' ').1
  }
}

fn expect_true_trip(text: Str, jumps: [Vector], region: [Square]) {
  if region is [only] {
    expect text == "stuck on {square_name(only)}"
    return
  }

  lengths = model.slow_lengths(jumps, region)
  said = blanks(text, "longest trip _, _ to _")
  longest = reader.count(said[0], "jump")
  expect lengths.all(row => row.all(length => length <= longest))

  start = lengths.find_where(row => row.has(longest)) else panic("no trip is that long")
  expect said[1] == square_name(region[start])
  expect said[2] == lengths[start].find(longest).map(end => square_name(region[end]))
}

test "each region's line has its size, and the first of its longest trips" (
  words: Words,
  sketch: Sketch,
) {
  jumps = model.jumps_of(words)
  lines = regions_parts(jumps, sketch).1
  expected = model.slow_regions(jumps, sketch.squares())
  expect lines.size == expected.size + 3
  for number, region in expected {
    said = blanks(lines[number + 2].cut(';').0, "{region_name(number)}: _, _")
    expect reader.count(said[0], "square") == region.size
    expect_true_trip(said[1], jumps, region)
  }
}

test "a region is cut off from the earliest in its class, and the classes are counted" (
  words: Words,
  sketch: Sketch,
) {
  jumps = model.jumps_of(words)
  piece = far_jumps(jumps)
  lines = regions_parts(jumps, sketch).1
  expected = model.slow_regions(jumps, sketch.squares())
  var class_count = 0
  for number, region in expected {
    // The program goes by first squares, but any would do.
    earliest = expected[..number].find_where(other => {
      reaches(piece, far(model.offset(other[other.size - 1], region[region.size / 2])))
    })

    blame = lines[number + 2].cut_text("; ").1
    if earliest is some(other) {
      expect blame == "cut off from {region_name(other)} by the edges"
    } else {
      expect blame is none
      class_count += 1
    }
  }

  expect lines[1] == "Classes on this board: {class_count}"
}

test "a leap is listed just if adding it leaves one region" (words: Words, sketch: Sketch) {
  (jumps, squares) = (model.jumps_of(words), sketch.squares())
  (width, height) = sketch.shape.sides()
  lines = regions_parts(jumps, sketch).1
  said = blanks(lines[lines.size - 1], "Extra leap: _")[0]
  if model.slow_regions(jumps, squares).size < 2 {
    expect said == "none is needed"
    return
  }

  expected = model.slow_joining_leaps(jumps, squares, max(width, height) + 1)
  listed = expected.map(((m, n)) => "{m}:{n}").join(" ")
  expect said
    == if expected.is_empty() {
      "no one leap would join all the regions"
    } else {
      "{expected.size} would join all the regions: {listed}"
    }
}
