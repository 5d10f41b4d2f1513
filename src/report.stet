// Words the answer to each command.
import big { Integer }
import ./board { Board, Dimensions, Square, offset_between }
import ./board_classes { lattice_on, with_lap }
import ./classes { Coloring }
import ./exact { whole }
import ./joining
import ./lattice { Lattice }
import ./leaps
import ./picture { Cell }
import ./piece { Vector }
import ./reach { can_reach, point }
import ./regions { Region, Trip }
import ./routes { are_connected, is_fewest, is_route }
import ./rules { Rule }
import ./search
import ./survey { Status, Totals }

// Pale backgrounds that black text shows on. They repeat, so only a class's letters identify it.
const backgrounds: [u8] = [222, 117, 150, 217, 183, 253, 215, 123, 187, 147, 211, 115]

// What a command prints. If it was asked for a way to a square and there's none, it `is_negative`.
pub data Answer { text: Text, is_negative: Bool = false }

pub fn describe(jumps: [Vector]) -> Answer {
  claim terminates
  claim never panics except ["deep recursion"]

  lattice = Lattice.of(jumps)
  listed = jumps.map(jump => "{jump}").join(" ")
  text = """
    Jumps:      {listed} (and in reverse)
    Basis:      {basis_text(lattice)}
    Reaches:    {reach_text(lattice)}
    Classes:    {class_count_text(lattice)}
    Extra jump: {suggestion_text(jumps)}

    """

  Answer { text }
}

fn basis_text(lattice: Lattice) -> Text {
  var vectors = List<Text>()
  if not lattice.period.is_zero() { vectors.push("{lattice.period},0") }
  if not lattice.rise.is_zero() { vectors.push("{lattice.shift},{lattice.rise}") }
  if vectors.is_empty() { "none" } else { vectors.join(" ") }
}

fn class_count_text(lattice: Lattice) -> Text {
  lattice.class_count()?.decimal() else "infinitely many"
}

fn suggestion_text(jumps: [Vector]) -> Text {
  match joining.suggest(jumps) {
    :not_needed => "none is needed"
    :add(extra) => "{extra} would join all the classes"
    :add_leap(leap, factor) => "{leap.x}:{leap.y} would join all the classes; "
      + "no one vector would, since {factor_text(factor)}"
  }
}

fn factor_text(factor: Integer) -> Text {
  if factor.is_zero() { return "the piece can't move" }
  "every coordinate is a multiple of {factor}"
}

fn reach_text(lattice: Lattice) -> Text {
  (row, place) = rules.of(lattice)
  conditions = [row, place]
    .filter(rule => rule.modulus != whole(1))
    .map(rule => "{sum_text(rule)} is {multiple_text(rule)}")
    .join(" and ")
  if conditions.is_empty() { "every square" } else { "the squares where {conditions}" }
}

// Says whether the piece can get from 0,0 to the target on the endless board.
pub fn reach(jumps: [Vector], target: Vector) -> Answer {
  claim terminates
  claim never panics except ["deep recursion"]
  claim result.is_negative == not can_reach(jumps, point(target.x, target.y))
  claim if result.is_negative { ends_with_reason(result.text, jumps, target) }

  proof rules.reasons_are_true(jumps, target)
  lattice = Lattice.of(jumps)
  rule = rules.obstacle(lattice, target) else return Answer {
    text: "{target} can be reached. The piece reaches {reach_text(lattice)}.\n",
  }

  Answer { text: "{target} can never be reached.\n{reason_text(rule, target)}", is_negative: true }
}

// The text ends by wording a rule that every jump keeps, and the offset breaks.
spec fn ends_with_reason(text: Str, jumps: [Vector], offset: Vector) -> Bool {
  any rule: Rule {
    (every jump in jumps { rule.holds_at(point(jump.x, jump.y)) })
      and not rule.holds_at(point(offset.x, offset.y))
      and reason_text(rule, offset) returns _
      and text.ends_with(reason_text(rule, offset))
  }
}

fn reason_text(rule: Rule, offset: Vector) -> Text {
  "For every jump, {sum_text(rule)} is {multiple_text(rule)}, "
    + "but for the offset {offset} it is {rule.sum_at(offset)}.\n"
}

fn multiple_text(rule: Rule) -> Text {
  if rule.modulus.is_zero() { "0" } else { "a multiple of {rule.modulus}" }
}

// Writes the rule's sum as a person would, as in "x - 2y".
fn sum_text(rule: Rule) -> Text {
  if rule.x_factor.is_zero() { return term_text(rule.y_factor, "y") }
  x_term = term_text(rule.x_factor, "x")
  if rule.y_factor.is_zero() { return x_term }
  sign = if rule.y_factor.negative { "-" } else { "+" }
  "{x_term} {sign} {term_text(rule.y_factor.abs(), "y")}"
}

fn term_text(factor: Integer, name: Str) -> Text {
  if factor == whole(1) { name } else { "{factor}{name}" }
}

// Draws the part of the endless board that has 0,0 at its bottom left, with a letter for each
// class.
pub fn colors(jumps: [Vector], size: Dimensions, is_painted: Bool) -> Answer {
  proved require size.width * size.height <= picture.max_squares
  claim terminates
  claim never panics except ["deep recursion"]

  lattice = Lattice.of(jumps)
  Coloring { rows, shown } = classes.coloring(lattice, size)
  drawing = picture.draw(
    List.filled_by(size.width, x => "{x}"),
    List.filled_by(size.height, y => "{y}"),
    class_label(shown - 1).size,
    (x, y) => lettered_cell(rows[y][x], is_painted),
  )

  text = """
    {drawing}
    The piece can travel between squares that have the same letter, and no others.
    Classes: {class_count_text(lattice)} ({shown} shown)

    """

  Answer { text }
}

fn lettered_cell(number: Size, is_painted: Bool) -> Cell {
  Cell {
    label: class_label(number),
    background: if is_painted { backgrounds[number % backgrounds.size] } else { none },
  }
}

fn class_label(number: Size) -> Text { picture.letters(number).upper_ascii() }

// Unlike the paints, the letters never repeat.
pub proof fn labels_differ(one: Size, other: Size) {
  claim (class_label(one) == class_label(other)) == (one == other)
}

// Gives a shortest route on the board, or says what stands in the way.
pub fn route(jumps: [Vector], board: Board, start: Square, end: Square) -> Answer {
  require board.has(start), board.has(end)
  claim terminates
  claim never panics except ["deep recursion"]
  claim result.is_negative == is_fewest(jumps, board, start, end, none)
  claim if not result.is_negative {
    any squares: List<Square> {
      is_route(jumps, board, start, end, squares)
        and is_fewest(jumps, board, start, end, squares.size - 1)
        and result.text == route_text(squares)
    }
  }

  // A refusal has the right cause: the edges if the squares share a class on this board, and
  // otherwise a true divisibility reason. This takes the sentences from the code, right or wrong.
  spec gap = offset_between(start, end)
  claim if result.is_negative {
    if can_reach(with_lap(jumps, board), gap) {
      result.text == cut_off_text(board, start, end)
    } else {
      ends_with_reason(result.text, with_lap(jumps, board), Vector { x: gap.x, y: gap.y })
    }
  }

  // So this spells out the first line for itself, and holds it to the place that it names. It would
  // catch "on any board" said of a cylinder, but says nothing about the reason on the second line.
  claim if result.is_negative { is_true_as_worded(result.text, jumps, board, start, end) }

  offset = start.offset_to(end)
  proof board_classes.obstacle_leaves_no_route(jumps, board, start, end)
  if rules.obstacle(lattice_on(jumps, board), offset) is some(rule) {
    verdict = "{end} can never be reached from {start}, on any {kind_text(board)}.\n"
    return Answer { text: verdict + reason_text(rule, offset), is_negative: true }
  }

  squares = search.shortest_route(jumps, board, start, end)
    else return Answer { text: cut_off_text(board, start, end), is_negative: true }
  Answer { text: route_text(squares) }
}

// A refusal that speaks of "board" agrees with `reach`, and one that speaks of a cylinder is true
// at the width that it names.
spec fn is_true_as_worded(
  text: Str,
  jumps: [Vector],
  board: Board,
  start: Square,
  end: Square,
) -> Bool {
  (offset, width) = (offset_between(start, end), board.size.width)
  says(text, start, end, "board", can_reach(jumps, offset))
    or says(
      text,
      start,
      end,
      "cylinder of width {width}",
      can_reach(jumps + [Vector { x: width, y: 0 }], offset),
    )
}

spec fn says(text: Str, start: Square, end: Square, place: Str, has_route: Bool) -> Bool {
  if has_route {
    text == "{end} is cut off from {start} by the edges. The endless {place} has a route.\n"
  } else {
    text.starts_with("{end} can never be reached from {start}, on any {place}.\n")
  }
}

fn cut_off_text(board: Board, start: Square, end: Square) -> Text {
  "{end} is cut off from {start} by the edges. The endless {kind_text(board)} has a route.\n"
}

// Names the boards that share this one's classes. A cylinder's depend on its width.
fn kind_text(board: Board) -> Text {
  if board.is_cylinder { "cylinder of width {board.size.width}" } else { "board" }
}

fn route_text(squares: [Square]) -> Text {
  "{(squares.size - 1).with_noun("jump")}:{squares_text(squares)}\n"
}

// Writes each square after a space.
fn squares_text(squares: [Square]) -> Text {
  var text = ""
  for square in squares { text.add(" {square}") }
  text
}

// Draws the fewest jumps to each square of the board, and lists the squares that are cut off.
pub fn map(jumps: [Vector], board: Board, start: Square) -> Answer {
  require board.has(start)
  proved require board.size.width * board.size.height <= picture.max_squares
  claim terminates
  claim never panics except ["deep recursion"]

  rows = survey.of(jumps, board, start)
  Totals { reached, farthest, other_classes, cut_off } = survey.totals(rows)
  drawing = draw_board(board, "{farthest}".size, (x, y) => Cell { label: status_mark(rows[y][x]) })
  listed = if cut_off.is_empty() { "" } else { ":{squares_text(cut_off)}" }
  text = """
    {drawing}
    Reached from {start}: {reached.with_noun("square")}, in at most {farthest.with_noun("jump")}
    In other classes (.): {other_classes.with_noun("square")}
    Cut off by the edges (x): {cut_off.size.with_noun("square")}{listed}

    """

  Answer { text }
}

// Names the columns and rows as in chess. No label may be longer than `label_size`.
fn draw_board(board: Board, label_size: Int, cell_at: fn(Size, Size) -> Cell) -> Text {
  proved require board.size.width * board.size.height <= picture.max_squares

  columns = List.filled_by(board.size.width, x => picture.letters(x))
  rows = List.filled_by(board.size.height, y => "{y + 1}")
  picture.draw(columns, rows, label_size, cell_at)
}

fn status_mark(status: Status) -> Text {
  match status {
    :reached(distance) => "{distance}"
    :cut_off => "x"
    :other_class => "."
    :hole => "#"
  }
}

// Draws the board with a letter for each region, describes each, and lists the leaps that would
// join them.
pub fn regions(jumps: [Vector], board: Board, is_painted: Bool) -> Answer {
  proved require not board.is_cylinder, board.size.width * board.size.height <= regions.max_squares
  claim terminates
  claim never panics except ["deep recursion"]

  found = regions.of(jumps, board)
  earliest = regions.earliest_in_class(jumps, board, found)
  var text = """
    {draw_regions(board, found, is_painted)}
    Regions: {found.size.with_commas()}
    Classes on this board: {regions.class_count(earliest).with_commas()}

    """

  for number, region in found {
    trip = regions.longest_trip(jumps, board, region)
    text.add(region_line(number, region.size, trip, earliest[number]))
  }

  text.add("Extra leap: {extra_leap_text(jumps, board, found)}\n")
  Answer { text }
}

fn draw_regions(board: Board, found: [Region], is_painted: Bool) -> Text {
  proved require board.size.width * board.size.height <= picture.max_squares

  label_size = if found.is_empty() { 1 } else { class_label(found.size - 1).size }
  draw_board(board, label_size, (x, y) => region_cell(found, Square { x, y }, is_painted))
}

fn region_cell(found: [Region], square: Square, is_painted: Bool) -> Cell {
  number = regions.number_at(found, square) else return Cell { label: "#" }
  lettered_cell(number, is_painted)
}

// Just the holes are drawn as #, and two squares have the same letter exactly when the piece has a
// route between them.
pub proof fn letters_are_exact(
  jumps: [Vector],
  board: Board,
  one: Square,
  other: Square,
  is_painted: Bool,
) {
  spec found = regions.of(jumps, board)
  claim (region_cell(found, one, is_painted).label == "#") == not board.has(one)
  claim if board.has(one) {
    (region_cell(found, one, is_painted).label == region_cell(found, other, is_painted).label)
      == are_connected(jumps, board, one, other)
  }

  regions.numbers_are_exact(jumps, board, found, one, other)
  if regions.number_at(found, one) is some(a) and regions.number_at(found, other) is some(b) {
    labels_differ(a, b)
  }
}

// `earliest` is the number of the first region in the same class, which may be this one.
fn region_line(number: Size, square_count: Size, trip: Trip, earliest: Size) -> Text {
  blame = if earliest < number { "; cut off from {class_label(earliest)} by the edges" } else { "" }
  "{class_label(number)}: {square_count.with_noun("square")}, {trip_text(trip)}{blame}\n"
}

fn trip_text(trip: Trip) -> Text {
  if trip.length == 0 { return "stuck on {trip.start}" }
  "longest trip {trip.length.with_noun("jump")}, {trip.start} to {trip.end}"
}

fn extra_leap_text(jumps: [Vector], board: Board, found: [Region]) -> Text {
  proved require not board.is_cylinder, board.size.width * board.size.height <= regions.max_squares
  proved require (found.size == 1) == regions.is_one_region(jumps, board)

  if found.size < 2 { return "none is needed" }
  cures = leaps.joining(jumps, board)
  if cures.is_empty() { return "no one leap would join all the regions" }
  listed = cures.map(leap => "{leap.x}:{leap.y}").join(" ")
  "{cures.size.with_commas()} would join all the regions: {listed}"
}
