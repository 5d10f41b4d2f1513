// Keeps a small mark on any squares of a board. The room that they take depends on how many there
// are, and not on where.
import ./board { Square }

pub type Mark = Int where 0 <= it < 3

// Squares are kept in tiles of 8x8. A search that fills the board then needs under a byte for each,
// and one that's scattered needs little more than their coordinates.
pub type Marks { tiles: Map<Square, [Row; 8]> }

// Eight squares, with two bits for each. Those are its mark, or 3 if it has none.
type Row = u16

const unmarked: Row = 0xffff

pub fn Marks.new() -> Marks {
  claim every square: Square { result.get(square) is none }

  Marks { tiles: Map() }
}

pub fn Marks.get(self, square: Square) -> Mark? {
  tile = try @tiles.get(tile_of(square))
  Mark.of(bits_at(tile[square.y % 8], square.x % 8))
}

pub fn Marks.set(edit self, square: Square, mark: Mark) {
  claim every other: Square {
    @get(other) == if other == square { some(mark) } else { (old self).get(other) }
  }

  edit tile = @tiles.get_or_insert(tile_of(square), [unmarked; 8])
  tile[square.y % 8] = with_bits(tile[square.y % 8], square.x % 8, mark)
}

fn tile_of(square: Square) -> Square { Square { x: square.x / 8, y: square.y / 8 } }

type Column = Int where 0 <= it < 8

fn bits_at(row: Row, column: Column) -> Int { (row >> (2 * column)) & 3 }

fn with_bits(row: Row, column: Column, mark: Mark) -> Row {
  claim every other in 0..8 {
    bits_at(result, other) == if other == column { mark } else { bits_at(row, other) }
  }

  (row & ~(u16(3) << (2 * column))) | (u16(mark) << (2 * column))
}
