// The command line. Only this module reads or writes anything.
import cli
import io
import system
import terminal
import ./board { Board, Dimensions, Square }
import ./picture
import ./piece { Leaper, Vector }
import ./regions
import ./report { Answer }

// Finds where a jumping piece can go.
// A JUMP is X,Y for one vector, M:N for that leap in all eight directions, or a name such as
// knight. Every jump can also be made in reverse.
type Command =
  | describe(jump: Words)               // say what the piece can reach on the endless board
  | reach(jump: Words, ReachOptions)    // say whether it can ever reach a square, or why not
  | colors(jump: Words, ColorsOptions)  // draw the classes of the endless board
  | route(jump: Words, RouteOptions)    // find the fewest jumps between two squares of a board
  // draw the fewest jumps to each square, and find those that are cut off
  | map(jump: Words, MapOptions)
  // draw the regions that a board splits into, and find the leaps that would join them
  | regions(jump: Words, RegionsOptions)

data ReachOptions {
  to: Text,  // the square's offset from the piece
}

data ColorsOptions {
  size: Text = "12x12",  // how much to draw
  color: When = :auto,   // paint the squares, as well as lettering them
}

data RouteOptions {
  size: Text?,             // the board's width and height (8x8 unless there's a drawing)
  board: cli.FileOrDash?,  // a drawing of the board, with . for a square and # for a hole
  wrap: Bool,              // join the board's left and right edges
  from: Text,              // where to start, such as a1
  to: Text,                // where to end
}

data MapOptions {
  size: Text?,             // the board's width and height (8x8 unless there's a drawing)
  board: cli.FileOrDash?,  // a drawing of the board, with . for a square and # for a hole
  wrap: Bool,              // join the board's left and right edges
  from: Text,              // where to start, such as a1
}

data RegionsOptions {
  size: Text?,             // the board's width and height (8x8 unless there's a drawing)
  board: cli.FileOrDash?,  // a drawing of the board, with . for a square and # for a hole
  color: When = :auto,     // paint the squares, as well as lettering them
}

type When = auto | on | off

Command is cli.Cli
ReachOptions is cli.Cli { to as "--to X,Y" }
ColorsOptions is cli.Cli { size as "--size WxH", color as "--color" }

RouteOptions is cli.Cli {
  size as "--size WxH",
  board as "--board FILE",
  wrap as "--wrap",
  from as "--from SQUARE",
  to as "--to SQUARE"
}

MapOptions is cli.Cli {
  size as "--size WxH", board as "--board FILE", wrap as "--wrap", from as "--from SQUARE"
}

RegionsOptions is cli.Cli {
  size as "--size WxH", board as "--board FILE", color as "--color"
}

type Words = List<Text> where it.size > 0

// Something that the user gave can't be used.
type BadInput { message: Text }

fn read_jumps(words: [Text]) -> List<Vector> {
  piece.parse_jumps(words) catch e {
    names = Leaper.all.map(leaper => leaper.name).join(", ")
    fail BadInput {
      message: "\"{e.word}\" isn't a jump: write X,Y or M:N in 64-bit integers, or one of {names}",
    }
  }
}

fn read_offset(text: Str) -> Vector {
  piece.parse_vector(text)
    else fail BadInput { message: "\"{text}\" isn't an offset: write X,Y in 64-bit integers" }
}

// The most squares that a command takes, holes included, and what it would have to do with them.
table Limit | max_squares: Int    | verb: Str {
  picture   | picture.max_squares | "draw"
  regions   | regions.max_squares | "split"
}

fn Limit.text(self) -> Text { @max_squares.with_commas() }

fn Limit.check(self, size: Dimensions) {
  claim if self is :picture { succeeds == (size.width * size.height <= 25_000_000) }
  claim if self is :regions { succeeds == (size.width * size.height <= 10_000) }

  if size.width * size.height > @max_squares {
    sides = "{size.width}x{size.height}"
    fail BadInput { message: "{sides} is too large to {@verb}: the most is {@text()} squares" }
  }
}

// The limit is only for the message, which shouldn't offer a size that the command would refuse.
fn read_dimensions(text: Str, limit: Limit?) -> Dimensions {
  board.parse_dimensions(text) else {
    most = limit?.text() else "2^48"
    fail BadInput {
      message: "\"{text}\" isn't a size: write WxH, such as 8x8, with 1 to {most} squares in all",
    }
  }
}

fn fault_text(fault: board.Fault) -> Text {
  advice = "write # where there's no square"
  match fault {
    :unknown_mark => "write . for a square and # for a hole"
    :wrong_length => "this row isn't as long as the first: {advice}"
    :uneven_spacing => "the spacing is uneven: {advice}"
    :blank_between_rows => "a blank line can't stand between rows: {advice}"
  }
}

fn read_drawing(file: cli.FileOrDash) -> Board {
  contents = io.reader_or_stdin(file.path()).read_all() catch e { fail BadInput { message: "{e}" } }

  board.parse_drawing(contents.utf8_lossy()) catch e {
    problem = match e {
      :empty => "the drawing is empty"
      :at_line(line, fault) => "line {line}: {fault_text(fault)}"
    }

    fail BadInput { message: "{file.text()}: {problem}" }
  }
}

fn read_square(text: Str) -> Square {
  board.parse_square(text)
    else fail BadInput { message: "\"{text}\" isn't a square: write one such as a1" }
}

// Returns a board that has the `needed` squares, and is within the command's limit if it has one.
fn read_board(
  limit: Limit?,
  size: Text?,
  drawing: cli.FileOrDash? = none,
  wrap: Bool = false,
  needed: [Square] = [],
) -> Board {
  var on = match (size, drawing) {
    (_, none) => Board.rectangle(read_dimensions(size else "8x8", limit))
    (none, some(file)) => read_drawing(file)
    else => fail BadInput { message: "give --size or --board, and not both" }
  }

  if wrap { on.join_edges() }
  if needed.first_where(square => not on.has(square)) is some(square) {
    fail BadInput { message: "{square} isn't on the board" }
  }

  if limit is some(own) { own.check(on.size) }
  on
}

fn should_paint(when: When) -> Bool {
  match when {
    :auto => terminal.palette(:output) is :ansi16 | :ansi256 | :true_color
    :on => true
    :off => false
  }
}

// Jumps and squares are read first, so that no size can hide a typo in them.
fn run(command: Command) -> Answer {
  claim never panics except ["deep recursion"]

  match command {
    :describe(words) => report.describe(read_jumps(words))
    :reach(words, options) => report.reach(read_jumps(words), read_offset(options.to))
    :colors(words, options) => {
      jumps = read_jumps(words)
      shown = read_board(:picture, options.size)
      report.colors(jumps, shown.size, should_paint(options.color))
    }
    :route(words, options) => {
      (jumps, start, end) = (read_jumps(words), read_square(options.from), read_square(options.to))
      on = read_board(limit: none, options.size, options.board, options.wrap, [start, end])
      report.route(jumps, on, start, end)
    }
    :map(words, options) => {
      (jumps, start) = (read_jumps(words), read_square(options.from))
      on = read_board(:picture, options.size, options.board, options.wrap, [start])
      report.map(jumps, on, start)
    }
    :regions(words, options) => {
      jumps = read_jumps(words)
      on = read_board(:regions, options.size, options.board)
      report.regions(jumps, on, should_paint(options.color))
    }
  }
}

// Prints the answer, and returns the exit code.
fn deliver(answer: Answer) -> u8 {
  io.write_stdout(answer.text) catch e { return io.report(3, "leaper: output was lost: {e}") }
  if answer.is_negative { 1 } else { 0 }
}

fn main() -> u8 {
  // If the library printed the help, losing it would give 101 and not 3.
  command = cli.read<Command>("leaper", prints_help: false) catch e {
    if e.reason is not :help { return cli.report(e) }
    return deliver(Answer { text: e.help.map(line => "{line}\n").join("") })
  }

  answer = run(command) catch e {
    return io.report(2, "leaper: {system.unquoted_line(e.message)}")
  }

  deliver(answer)
}
