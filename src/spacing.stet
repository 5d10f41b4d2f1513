// The spaces and tabs in a drawing. They can't say where a square is, so they have to be even.

const spaces = ascii_set(" \t")

pub spec fn has_marks(line: [u8]) -> Bool {
  any byte in line { byte != ' ' and byte != '\t' }
}

spec fn indent_of(row: [u8]) -> [u8] { row[..row.skip(0, spaces)] }

// What stands between a mark and the next one. It's none for a space, and for the row's last mark.
spec fn gap_after(row: [u8], at: Int) -> [u8]? {
  if at < 0 or at >= row.size or spaces.has(row[at]) { return none }
  next = row.skip(at + 1, spaces)
  if next < row.size { row[at + 1..next] } else { none }
}

spec fn is_spaced_by(row: [u8], indent: [u8], gap: [u8]?) -> Bool {
  opaque

  indent_of(row) == indent
    and every at in 0..row.size { gap_after(row, at) is none or gap_after(row, at) == gap }
}

// The row has the top row's indent, and each of its gaps is the same as the top row's first.
pub spec fn is_spaced_like(row: [u8], top: [u8]) -> Bool {
  is_spaced_by(row, indent_of(top), gap_after(top, indent_of(top).size))
}

pub fn is_row(line: [u8]) -> Bool {
  claim result == has_marks(line)

  line.skip(0, spaces) < line.size
}

// The pattern that the top row sets. It has no gap if that row has only one mark.
pub type Spacing { indent: [u8], gap: [u8]? }

pub fn Spacing.of(top: [u8]) -> Spacing {
  require is_row(top)
  claim result.indent == indent_of(top) and result.gap == gap_after(top, indent_of(top).size)

  first = top.skip(0, spaces)
  second = top.skip(first + 1, spaces)
  Spacing {
    indent: top[..first],
    gap: if second < top.size { top[first + 1..second] } else { none },
  }
}

pub fn Spacing.fits(self, row: [u8]) -> Bool {
  claim result == is_spaced_by(row, @indent, @gap)

  var mark = row.skip(0, spaces)
  if row[..mark] != @indent { return false }
  while mark < row.size {
    invariant mark == row.size or not spaces.has(row[mark])
    invariant every at in 0..mark { gap_after(row, at) is none or gap_after(row, at) == @gap }
    decreases row.size - mark

    next = row.skip(mark + 1, spaces)
    if next < row.size and row[mark + 1..next] != @gap { return false }
    mark = next
  }

  true
}
