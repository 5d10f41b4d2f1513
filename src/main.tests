// These tests run the real main on a simulated machine.
import server/scenarios { CommandResult, run_command }
import ./commands/helpers { expect_answer, expect_refusal, is_painted, with_tool }
import ./model { Sketch, square_name }
import ./test_boards { board_of }

test "a missing or unknown jump is refused" with scenarios {
  with_tool(() => {
    expect_refusal("describe", "too few arguments")
    expect_refusal("describe knight rook", "leaper: \"rook\" isn't a jump")
  })
}

test "if an option is given twice, the last one counts" with scenarios {
  with_tool(
    () => expect_answer(
      "colors 2,1 -1,2 --size 9x9 --size 4x2",
      """
        1  D E A B
        0  A B C D
           0 1 2 3

        The piece can travel between squares that have the same letter, and no others.
        Classes: 5 (5 shown)
        """,
    )
  )
}

test "a board that can't be read is refused" with scenarios {
  with_tool(() => {
    route = "route wazir --from a1 --to a1 --board"
    expect_refusal("{route} missing", "no such file")
    expect_refusal("{route} ragged", "ragged: line 2: this row isn't as long as the first")
    expect_refusal("{route} ragged", "write # where there's no square")
    expect_refusal("{route} typo", "typo: line 1: write . for a square")
    expect_refusal("{route} empty", "empty: the drawing is empty")
    expect_refusal("{route} wall --size 3x3", "not both")
  })
}

test "a drawing with a gap in it is refused, at the first line at fault" with scenarios {
  with_tool(() => {
    route = "route wazir --board - --from a1"
    for (arguments, input, line) in [
      ("{route} --to f1", "... ...\n... ...\n", 1),
      ("map wazir --board slant.txt --from a1", "", 3),
      ("{route} --to a3", "...\n...\n \t\n...\n", 3),
    ] {
      expect_refusal(arguments, "line {line}: ", input)
      expect_refusal(arguments, "write # where there's no square", input)
    }
  })
}

test "even spacing makes no gap" with scenarios {
  with_tool(() => {
    input = "\n  . . .  \r\n  # # .\r\n  . . .\t\r\n \n\n"
    expect run_command("route wazir --board - --from a1 --to a3", input: input)
      == CommandResult { stdout: "6 jumps: a1 b1 c1 c2 c3 b3 a3\n" }
  })
}

test "a picture of more than 25,000,000 squares is refused" with scenarios {
  with_tool(() => {
    expect_refusal("map wazir --size 281474976710657x1 --from a1", "25,000,000")
    expect_refusal("map knight --size 100000x100000 --from a1", "25,000,000")
    expect_refusal("colors camel --size 25000001x1", "25,000,000")
    expect_refusal("colors camel --size 99999999999999999999x1", "25,000,000")
  })
}

test "a square that's off the board is reported before a picture that's too large" with scenarios {
  with_tool(() => {
    expect_refusal("map knight --wrap --size 6000x6000 --from a6001", "a6001 isn't on the board")
  })
}

test "a refused size is told the limit of its own command" with scenarios {
  with_tool(() => {
    expect_refusal("regions knight --size 10001x1", "too large to split: the most is 10,000 ")
    expect_refusal("colors knight --size 5001x5000", "too large to draw: the most is 25,000,000 ")
    expect_refusal("map knight --size 5001x5000 --from a1", "to draw: the most is 25,000,000 ")
    expect_refusal("regions knight --size 0x3", "with 1 to 10,000 squares")
    expect_refusal("colors knight --size 0x3", "with 1 to 25,000,000 squares")
    expect_refusal("map knight --size 0x3 --from a1", "with 1 to 25,000,000 squares")
    expect_refusal("route knight --size 0x3 --from a1 --to a1", "with 1 to 2^48 squares")
  })
}

test "no size hides a mistyped jump or square" with scenarios {
  size = each("100000x100000", "100000000x100000000", "99999999999999999999x1")
  with_tool(() => {
    expect_refusal("colors rook --size {size}", "\"rook\" isn't a jump")
    expect_refusal("map rook --size {size} --from a1", "\"rook\" isn't a jump")
    expect_refusal("regions rook --size {size}", "\"rook\" isn't a jump")
    expect_refusal("map knight --size {size} --from A1", "\"A1\" isn't a square")
    expect_refusal("route rook --size {size} --from a1 --to b3", "\"rook\" isn't a jump")
    expect_refusal("route knight --size {size} --from a1 --to 3b", "\"3b\" isn't a square")
    expect_refusal("map knight --size 100000x100000 --from a100001", "a100001 isn't on the board")
  })
}

fn result_of(answer: Answer) -> CommandResult {
  CommandResult { exit_code: if answer.is_negative { 1 } else { 0 }, stdout: answer.text }
}

// report.tests checks the answers. This checks that each command asks the right question.
test "each command passes on what it was given" (
  words: model.Words,
  sketch: Sketch,
  target: Vector,
  pick: u8,
) with scenarios {
  with_tool(() => {
    jumps = piece.parse_jumps(model.spelled(words))
    spelled = model.spelled(words).join(" ")
    expect run_command("describe {spelled}") == result_of(report.describe(jumps))
    expect run_command("reach {spelled} --to {target.x},{target.y}")
      == result_of(report.reach(jumps, target))

    (width, height) = sketch.shape.sides()
    size = Dimensions { width, height }
    expect run_command("colors {spelled} --size {width}x{height}")
      == result_of(report.colors(jumps, size, false))

    (start, end) = (sketch.start(), sketch.squares()[Int(pick) % sketch.squares().size])
    (from, to) = ("--from {square_name(start)}", "--to {square_name(end)}")
    expect run_command("map {spelled} --size {width}x{height} {from}")
      == result_of(report.map(jumps, Board.rectangle(size), start))

    drawn = board_of(sketch)
    expect run_command("map {spelled} --board - {from}", input: sketch.drawing())
      == result_of(report.map(jumps, drawn, start))
    expect run_command("route {spelled} --board - {from} {to}", input: sketch.drawing())
      == result_of(report.route(jumps, drawn, start, end))
    expect run_command("regions {spelled} --board -", input: sketch.drawing())
      == result_of(report.regions(jumps, drawn, false))

    joined = board_of(sketch, wraps: true)
    expect run_command("map {spelled} --board - --wrap {from}", input: sketch.drawing())
      == result_of(report.map(jumps, joined, start))
    expect run_command("route {spelled} --board - --wrap {from} {to}", input: sketch.drawing())
      == result_of(report.route(jumps, joined, start, end))
  })
}

test "a board is 8x8, and colors draws 12x12, unless there's a size" with scenarios {
  with_tool(() => {
    expect run_command("map camel --from a1") == run_command("map camel --from a1 --size 8x8")
    expect run_command("regions camel") == run_command("regions camel --size 8x8")
    expect run_command("colors camel") == run_command("colors camel --size 12x12")
  })
}

test "regions shows how a zebra splits a small board" with scenarios {
  with_tool(
    () => expect_answer(
      "regions zebra --size 5x5",
      """
        5  A B B B A
        4  B B A B B
        3  B A C A B
        2  B B A B B
        1  A B B B A
           a b c d e

        Regions: 3
        Classes on this board: 1
        A: 8 squares, longest trip 4 jumps, a1 to e5
        B: 16 squares, longest trip 8 jumps, b1 to d5; cut off from A by the edges
        C: 1 square, stuck on c3; cut off from A by the edges
        Extra leap: 5 would join all the regions: 0:1 1:1 0:2 1:2 2:2
        """,
    )
  )
}

test "regions blames the edges only within a class" with scenarios {
  with_tool(
    () => expect_answer(
      "regions camel --size 4x4",
      """
        4  B A B A
        3  A E F B
        2  B C D A
        1  A B A B
           a b c d

        Regions: 6
        Classes on this board: 2
        A: 6 squares, longest trip 3 jumps, a1 to d4
        B: 6 squares, longest trip 3 jumps, b1 to a2
        C: 1 square, stuck on b2; cut off from A by the edges
        D: 1 square, stuck on c2; cut off from B by the edges
        E: 1 square, stuck on b3; cut off from B by the edges
        F: 1 square, stuck on c3; cut off from A by the edges
        Extra leap: 2 would join all the regions: 0:1 1:2
        """,
    )
  )
}

test "a class that has only holes isn't on the board" with scenarios {
  with_tool(() => {
    expect run_command("regions ferz --board -", input: "#.\n.#\n").stdout
      .contains("\nRegions: 1\nClasses on this board: 1\n")
  })
}

test "a board in one region needs no extra leap" with scenarios {
  with_tool(
    () => expect_answer(
      "regions knight",
      """
        8  A A A A A A A A
        7  A A A A A A A A
        6  A A A A A A A A
        5  A A A A A A A A
        4  A A A A A A A A
        3  A A A A A A A A
        2  A A A A A A A A
        1  A A A A A A A A
           a b c d e f g h

        Regions: 1
        Classes on this board: 1
        A: 64 squares, longest trip 6 jumps, a1 to h8
        Extra leap: none is needed
        """,
    )
  )
}

test "regions lists the leaps that cross a wall, shortest first" with scenarios {
  with_tool(
    () => expect_answer(
      "regions wazir --board -",
      """
        2  A A # B B
        1  A A # B B
           a b c d e

        Regions: 2
        Classes on this board: 1
        A: 4 squares, longest trip 2 jumps, a1 to b2
        B: 4 squares, longest trip 2 jumps, d1 to e2; cut off from A by the edges
        Extra leap: 6 would join all the regions: 0:2 1:2 0:3 1:3 0:4 1:4
        """,
      input: ". . # . .\n. . # . .\n",
    )
  )
}

test "regions says when no one leap would join them all" with scenarios {
  with_tool(
    () => expect_answer(
      "regions wazir --board -",
      """
        1  A # B # # C
           a b c d e f

        Regions: 3
        Classes on this board: 1
        A: 1 square, stuck on a1
        B: 1 square, stuck on c1; cut off from A by the edges
        C: 1 square, stuck on f1; cut off from A by the edges
        Extra leap: no one leap would join all the regions
        """,
      input: ".#.##.\n",
    )
  )
}

test "a drawing of only holes has no regions" with scenarios {
  with_tool(
    () => expect_answer(
      "regions knight --board -",
      """
        1  # #
           a b

        Regions: 0
        Classes on this board: 0
        Extra leap: none is needed
        """,
      input: "##\n",
    )
  )
}

test "regions paints its letters, but not the holes" with scenarios {
  (a, b) = ("\u{1b}[30;48;5;222m A\u{1b}[0m", "\u{1b}[30;48;5;117m B\u{1b}[0m")
  with_tool(
    () => expect_answer(
      "regions ferz --board - --color on",
      """
        3  #{b}
        2 {b} #
        1 {a}{b}
           a b

        Regions: 2
        Classes on this board: 2
        A: 1 square, stuck on a1
        B: 3 squares, longest trip 2 jumps, b1 to b3
        Extra leap: 2 would join all the regions: 0:1 1:2
        """,
      input: "#.\n.#\n..\n",
    )
  )
}

test "a leap may span the whole board, and leaps of one length go by M" with scenarios {
  with_tool(() => {
    expect run_command("regions 0,0 --board -", input: "##.\n.##\n").stdout
      .ends_with("\nExtra leap: 1 would join all the regions: 1:2\n")
    expect run_command("regions wazir --board -", input: "....#.\n".repeat(5)).stdout
      .contains(" 3:3 2:4 0:5 3:4 1:5 ")
  })
}

test "regions paints when colors would" with scenarios {
  with_tool(() => {
    expect is_painted("regions ferz", has_terminal: true)
    expect not is_painted("regions ferz", has_terminal: false)
    expect is_painted("regions ferz --color on", has_terminal: false)
    expect not is_painted("regions ferz --color off", has_terminal: true)
    expect not is_painted("NO_COLOR=1 regions ferz", has_terminal: true)
  })
}

test "regions refuses a board of more than 10,000 squares, holes included" with scenarios {
  with_tool(() => {
    for size in ["101x100", "10001x1", "1x10001", "5001x5000", "281474976710657x1"] {
      expect_refusal("regions knight --size {size}", "10,000 squares")
    }

    expect_refusal("regions knight --size 99999999999999999999x1", "10,000 squares")
    expect_refusal("regions knight --board -", "10,000 squares", "." + "#".repeat(10_000))
  })
}

test "regions refuses what map would, and takes no start" with scenarios {
  with_tool(() => {
    expect_refusal("regions rook --board missing", "\"rook\" isn't a jump")
    expect_refusal("regions knight --board missing", "no such file")
    expect_refusal("regions knight --board wall --size 101x100", "not both")
    expect_refusal("regions knight --size 0x3", "\"0x3\" isn't a size")
    expect_refusal("regions knight --board -", "line 2: ", ".".repeat(10_001) + "\n.")
    expect_refusal("regions knight --from a1", "--from")
  })
}

test "the help lists regions" with scenarios {
  with_tool(() => { expect run_command("--help").stdout.contains("  regions ") })
}

test "--wrap changes no limit or error, and takes no value" with scenarios {
  with_tool(() => {
    expect_refusal("route knight --wrap --from i1 --to a1", "i1 isn't on the board")
    expect_refusal("route wazir --wrap --board wall --from a1 --to a2", "a2 isn't on the board")
    expect_refusal("route knight --wrap --size 281474976710657x1 --from a1 --to a1", "2^48")
    expect_refusal("map knight --wrap --size 5000x5001 --from a1", "25,000,000")
    expect_refusal("map knight --wrap=yes --from a1", "--wrap")
  })
}

test "only route and map take --wrap, and their help lists it" with scenarios {
  with_tool(() => {
    for command in ["describe knight", "reach knight --to 1,0", "colors knight", "regions knight"] {
      expect_refusal("{command} --wrap", "unknown option --wrap")
    }

    for command in ["route", "map"] {
      expect run_command("{command} --help").stdout.contains("\n  --wrap ")
    }
  })
}
