part of board

// No later line can mend a drawing that starts badly.
proof fn drawing_grows(lines: [Str], count: Int) {
  require 0 <= count <= lines.size
  claim drawn_rows(lines[..count]).is_prefix_of(drawn_rows(lines))
}

// A column that overflows partway through its name is too large.
proof fn rank_grows(name: [u8], count: Int) {
  require is_letters(name), 0 <= count <= name.size
  claim 0 <= rank_of(name[..count]) <= rank_of(name)
}

spec fn total_size(lines: [[u8]]) -> Int { lines.sum(line => line.size) }

proof fn line_list_fits(text: [u8]) {
  decreases text.size
  claim total_size(text.line_list()) <= text.size

  spec end = text.find_or_end('\n')
  if end < text.size { line_list_fits(text[end + 1..]) }
}

proof fn lines_fit_text(text: Str) {
  claim text.lines().sum(line => line.size) <= text.size

  line_list_fits(text)
}

// A drawing has no more squares than bytes.
proof fn rows_fit_lines(lines: [Str]) {
  spec rows = drawn_rows(lines)

  require is_well_drawn(rows)

  claim rows.size == 0 or rows[0].size * rows.size <= lines.sum(line => line.size)

  if lines.size > 0 { rows_fit_lines(lines[..lines.size - 1]) }
}
