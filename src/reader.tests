// Reads what the program prints as a user would, with none of the program's code. Text in any other
// form fails the test.
import big { Integer }
import ./model { Far }

// Returns what stands in the pattern's blanks, each of which is a _.
pub fn blanks(text: Str, pattern: Str) -> List<Text> {
  pieces = pattern.split_text("_")
  var rest = text.strip_prefix(pieces[0]) else panic("{text} isn't like {pattern}")
  var found = List<Text>()
  for piece in pieces[1..] {
    (before, after) = if piece.is_empty() { (rest, some(piece)) } else { rest.cut_text(piece) }
    found.push(before)
    rest = after else panic("{text} isn't like {pattern}")
  }

  expect rest == ""
  found
}

pub fn number(text: Str) -> Integer {
  Integer.parse_decimal(text) else panic("{text} isn't a number")
}

pub fn vectors(text: Str) -> List<Far> {
  text.split_text(" ").map(word => {
    parts = blanks(word, "_,_")
    Far { x: number(parts[0]), y: number(parts[1]) }
  })
}

// A sentence such as "3x - 2y is a multiple of 18". It has no modulus if it says "is 0".
pub data Condition { x_factor: Integer, y_factor: Integer, modulus: Integer? }

pub fn condition(text: Str) -> Condition {
  parts = blanks(text, "_ is _")
  (x_factor, y_factor) = match parts[0].split_text(" ") {
    [x, "+", y] => (factor(x, "x"), factor(y, "y"))
    [x, "-", y] => (factor(x, "x"), factor(y, "y").neg())
    [x] if x.ends_with("x") => (factor(x, "x"), number("0"))
    else => (number("0"), factor(parts[0], "y"))
  }

  if parts[1] == "0" { return Condition { x_factor, y_factor, modulus: none } }
  Condition { x_factor, y_factor, modulus: number(blanks(parts[1], "a multiple of _")[0]) }
}

fn factor(term: Str, name: Str) -> Integer {
  if term == name { number("1") } else { number(blanks(term, "_{name}")[0]) }
}

pub fn Condition.sum_at(self, square: Far) -> Integer {
  @x_factor.mul(square.x).add(@y_factor.mul(square.y))
}

pub fn Condition.holds_at(self, square: Far) -> Bool {
  modulus = @modulus else return @sum_at(square).is_zero()
  (@sum_at(square).div_rem_floor(modulus) else panic("a multiple of 0")).remainder.is_zero()
}

// Reads what a piece is said to reach.
pub fn conditions(text: Str) -> List<Condition> {
  if text == "every square" { return [] }
  blanks(text, "the squares where _")[0].split_text(" and ").map(part => condition(part))
}

// Returns a picture's labels, by the names of their column and row. Each label has to end directly
// above the end of its column's name.
pub fn labels(picture: Str) -> Map<(Text, Text), Text> {
  lines = picture.lines()
  footer = lines[lines.size - 1]
  columns = footer.words().list()
  var found = Map<(Text, Text), Text>()
  for line in lines[..lines.size - 1] {
    expect word_ends(line)[1..] == word_ends(footer)
    words = line.words().list()
    for at, column in columns { found[("{column}", "{words[0]}")] = words[at + 1] }
  }

  expect found.size == columns.size * (lines.size - 1)
  found
}

fn word_ends(line: Str) -> List<Int> {
  List
    .filled_by(line.size, at => at)
    .filter(at => line[at] != ' ' and (at + 1 == line.size or line[at + 1] == ' '))
}

// Reads a count such as "1 jump" or "1,200 jumps".
pub fn count(text: Str, noun: Str) -> Int {
  if text == "1 {noun}" { return 1 }
  blanks(text, "_ {noun}s")[0].replace(",", "").to_int() else panic("{text} isn't a count")
}
