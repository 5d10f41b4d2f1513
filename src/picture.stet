// Draws a rectangle of squares as text.

// Everything that's drawn is held in memory, so a picture may have no more squares than this.
pub const max_squares = 25_000_000

// A square's label, and its background in a terminal's palette of 256 colors.
pub data Cell { label: Text, background: u8? = none }

// Counts a as 1, z as 26 and aa as 27.
pub spec fn rank_of(name: [u8]) -> Int {
  last = name.last() else return 0
  rank_of(name[..name.size - 1]) * 26 + (last - 'a' + 1)
}

pub spec fn is_letters(name: [u8]) -> Bool {
  every letter in name { 'a' <= letter <= 'z' }
}

// Names 0, 1, 2 and so on as a spreadsheet names its columns: a to z, then aa, ab.
pub fn letters(index: Int) -> Text {
  require index >= 0
  claim is_letters(result) and rank_of(result) == index + 1

  var name = if index < 26 { "" } else { letters(index / 26 - 1) }
  name.push(u8('a' + index % 26))
  name
}

// Draws row 0 at the bottom, with the names of the rows on the left and of the columns below.
// No label may be longer than `label_size`.
pub fn draw(
  columns: [Text],
  rows: [Text],
  label_size: Int,
  cell_at: fn(Size, Size) -> Cell,
) -> Text {
  proved require columns.size * rows.size <= max_squares

  margin = longest(rows)
  width = max(longest(columns), label_size)
  var text = ""
  for y, row in reverse rows {
    text.add("{row.pad_start(margin)} ")
    for x in 0..columns.size { text.add(cell_at(x, y).text(width)) }
    text.add("\n")
  }

  text.add(" ".repeat(margin + 1))
  for column in columns { text.add(" {column.pad_start(width)}") }
  text + "\n"
}

fn longest(names: [Text]) -> Int { names.map(name => name.size).max() else 0 }

fn Cell.text(self, width: Int) -> Text {
  padded = " {@label.pad_start(width)}"
  if @background is some(color) { "\u{1b}[30;48;5;{color}m{padded}\u{1b}[0m" } else { padded }
}

expect [0, 25, 26, 701, 702].map(index => letters(index)).join(" ") == "a z aa zz aaa"
