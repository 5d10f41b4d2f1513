// How the command line is read, where the commands share a rule. Each command's own cases are in
// commands/.
import server/scenarios { CommandResult, run_command }
import ./commands/helpers { expect_answer, expect_refusal, with_tool }
import ./model { Sketch, square_name }
import ./test_boards { board_of }

// Jumps and options

fn result_of(answer: Answer) -> CommandResult {
  CommandResult { exit_code: if answer.is_negative { 1 } else { 0 }, stdout: answer.text }
}

// report.tests checks the answers. This checks that each command asks the right question.
test "each command passes on what it was given" (
  words: model.Words,
  sketch: Sketch,
  target: Vector,
  pick: u8,
) with scenarios {
  with_tool(() => {
    jumps = piece.parse_jumps(model.spelled(words))
    spelled = model.spelled(words).join(" ")
    expect run_command("describe {spelled}") == result_of(report.describe(jumps))
    expect run_command("reach {spelled} --to {target.x},{target.y}")
      == result_of(report.reach(jumps, target))

    (width, height) = sketch.shape.sides()
    size = Dimensions { width, height }
    expect run_command("colors {spelled} --size {width}x{height}")
      == result_of(report.colors(jumps, size, false))

    (start, end) = (sketch.start(), sketch.squares()[Int(pick) % sketch.squares().size])
    (from, to) = ("--from {square_name(start)}", "--to {square_name(end)}")
    expect run_command("map {spelled} --size {width}x{height} {from}")
      == result_of(report.map(jumps, Board.rectangle(size), start))

    drawn = board_of(sketch)
    expect run_command("map {spelled} --board - {from}", input: sketch.drawing())
      == result_of(report.map(jumps, drawn, start))
    expect run_command("route {spelled} --board - {from} {to}", input: sketch.drawing())
      == result_of(report.route(jumps, drawn, start, end))
    expect run_command("regions {spelled} --board -", input: sketch.drawing())
      == result_of(report.regions(jumps, drawn, false))

    joined = board_of(sketch, wraps: true)
    expect run_command("map {spelled} --board - --wrap {from}", input: sketch.drawing())
      == result_of(report.map(jumps, joined, start))
    expect run_command("route {spelled} --board - --wrap {from} {to}", input: sketch.drawing())
      == result_of(report.route(jumps, joined, start, end))
  })
}

test "a missing or unknown jump is refused" with scenarios {
  with_tool(() => {
    expect_refusal("describe", "too few arguments")
    expect_refusal("describe knight rook", "leaper: \"rook\" isn't a jump")
  })
}

test "if an option is given twice, the last one counts" with scenarios {
  with_tool(
    () => expect_answer(
      "colors 2,1 -1,2 --size 9x9 --size 4x2",
      """
        1  D E A B
        0  A B C D
           0 1 2 3

        The piece can travel between squares that have the same letter, and no others.
        Classes: 5 (5 shown)
        """,
    )
  )
}

test "a board is 8x8, and colors draws 12x12, unless there's a size" with scenarios {
  with_tool(() => {
    expect run_command("map camel --from a1") == run_command("map camel --from a1 --size 8x8")
    expect run_command("regions camel") == run_command("regions camel --size 8x8")
    expect run_command("colors camel") == run_command("colors camel --size 12x12")
  })
}

test "only route and map take --wrap, and their help lists it" with scenarios {
  with_tool(() => {
    for command in ["describe knight", "reach knight --to 1,0", "colors knight", "regions knight"] {
      expect_refusal("{command} --wrap", "unknown option --wrap")
    }

    for command in ["route", "map"] {
      expect run_command("{command} --help").stdout.contains("\n  --wrap ")
    }
  })
}

test "--wrap changes no limit or error, and takes no value" with scenarios {
  with_tool(() => {
    expect_refusal("route knight --wrap --from i1 --to a1", "i1 isn't on the board")
    expect_refusal("route wazir --wrap --board wall --from a1 --to a2", "a2 isn't on the board")
    expect_refusal("route knight --wrap --size 281474976710657x1 --from a1 --to a1", "2^48")
    expect_refusal("map knight --wrap --size 5000x5001 --from a1", "25,000,000")
    expect_refusal("map knight --wrap=yes --from a1", "--wrap")
  })
}

// Drawings

test "a board that can't be read is refused" with scenarios {
  with_tool(() => {
    route = "route wazir --from a1 --to a1 --board"
    expect_refusal("{route} missing", "no such file")
    expect_refusal("{route} ragged", "ragged: line 2: this row isn't as long as the first")
    expect_refusal("{route} ragged", "write # where there's no square")
    expect_refusal("{route} typo", "typo: line 1: write . for a square")
    expect_refusal("{route} empty", "empty: the drawing is empty")
    expect_refusal("{route} wall --size 3x3", "not both")
  })
}

test "a drawing with a gap in it is refused, at the first line at fault" with scenarios {
  with_tool(() => {
    route = "route wazir --board - --from a1"
    for (arguments, input, line) in [
      ("{route} --to f1", "... ...\n... ...\n", 1),
      ("map wazir --board slant.txt --from a1", "", 3),
      ("{route} --to a3", "...\n...\n \t\n...\n", 3),
    ] {
      expect_refusal(arguments, "line {line}: ", input)
      expect_refusal(arguments, "write # where there's no square", input)
    }
  })
}

test "even spacing makes no gap" with scenarios {
  with_tool(() => {
    input = "\n  . . .  \r\n  # # .\r\n  . . .\t\r\n \n\n"
    expect run_command("route wazir --board - --from a1 --to a3", input: input)
      == CommandResult { stdout: "6 jumps: a1 b1 c1 c2 c3 b3 a3\n" }
  })
}

// Limits, and which error comes first

test "a picture of more than 25,000,000 squares is refused" with scenarios {
  with_tool(() => {
    expect_refusal("map wazir --size 281474976710657x1 --from a1", "25,000,000")
    expect_refusal("map knight --size 100000x100000 --from a1", "25,000,000")
    expect_refusal("colors camel --size 25000001x1", "25,000,000")
    expect_refusal("colors camel --size 99999999999999999999x1", "25,000,000")
  })
}

test "a refused size is told the limit of its own command" with scenarios {
  with_tool(() => {
    expect_refusal("regions knight --size 10001x1", "too large to split: the most is 10,000 ")
    expect_refusal("colors knight --size 5001x5000", "too large to draw: the most is 25,000,000 ")
    expect_refusal("map knight --size 5001x5000 --from a1", "to draw: the most is 25,000,000 ")
    expect_refusal("regions knight --size 0x3", "with 1 to 10,000 squares")
    expect_refusal("colors knight --size 0x3", "with 1 to 25,000,000 squares")
    expect_refusal("map knight --size 0x3 --from a1", "with 1 to 25,000,000 squares")
    expect_refusal("route knight --size 0x3 --from a1 --to a1", "with 1 to 2^48 squares")
  })
}

test "no size hides a mistyped jump or square" with scenarios {
  size = each("100000x100000", "100000000x100000000", "99999999999999999999x1")
  with_tool(() => {
    expect_refusal("colors rook --size {size}", "\"rook\" isn't a jump")
    expect_refusal("map rook --size {size} --from a1", "\"rook\" isn't a jump")
    expect_refusal("regions rook --size {size}", "\"rook\" isn't a jump")
    expect_refusal("map knight --size {size} --from A1", "\"A1\" isn't a square")
    expect_refusal("route rook --size {size} --from a1 --to b3", "\"rook\" isn't a jump")
    expect_refusal("route knight --size {size} --from a1 --to 3b", "\"3b\" isn't a square")
    expect_refusal("map knight --size 100000x100000 --from a100001", "a100001 isn't on the board")
  })
}

test "a square that's off the board is reported before a picture that's too large" with scenarios {
  with_tool(() => {
    expect_refusal("map knight --wrap --size 6000x6000 --from a6001", "a6001 isn't on the board")
  })
}
