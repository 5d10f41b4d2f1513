// Makes the program's boards for tests. These aren't in model.tests, since they call the program.
import ./board { Board, parse_drawing }
import ./model { Sketch }

pub fn cylinder(take board: Board) -> Board {
  board.join_edges()
  board
}

pub fn board_of(sketch: Sketch, wraps: Bool = false) -> Board {
  flat = parse_drawing(sketch.drawing())
  if wraps { cylinder(flat) } else { flat }
}
