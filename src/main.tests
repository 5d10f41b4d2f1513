// These tests run the real main on a simulated machine.
import server/scenarios { CommandResult, run_command }
import ./commands/helpers { expect_answer, expect_refusal, is_painted, with_tool }
import ./model { Sketch, square_name }
import ./test_boards { board_of }

test "a missing or unknown jump is refused" with scenarios {
  with_tool(() => {
    expect_refusal("describe", "too few arguments")
    expect_refusal("describe knight rook", "leaper: \"rook\" isn't a jump")
  })
}

test "if an option is given twice, the last one counts" with scenarios {
  with_tool(
    () => expect_answer(
      "colors 2,1 -1,2 --size 9x9 --size 4x2",
      """
        1  D E A B
        0  A B C D
           0 1 2 3

        The piece can travel between squares that have the same letter, and no others.
        Classes: 5 (5 shown)
        """,
    )
  )
}

test "route prints a shortest route" with scenarios {
  with_tool(() => {
    expect_answer("route knight --from a1 --to b2", "4 jumps: a1 b3 d2 c4 b2")
    expect_answer("route 26,0 --size 27x1 --from aa1 --to a1", "1 jump: aa1 a1")
    expect_answer("route knight --from c3 --to c3", "0 jumps: c3")
  })
}

test "route tells the edges from a divisibility reason" with scenarios {
  with_tool(() => {
    expect_answer(
      "route knight --size 3x3 --from a1 --to b2",
      "b2 is cut off from a1 by the edges. The endless board has a route.",
      exit_code: 1,
    )
    expect_answer(
      "route camel --from h8 --to a2",
      """
        a2 can never be reached from h8, on any board.
        For every jump, x - y is a multiple of 2, but for the offset -7,-6 it is -1.
        """,
      exit_code: 1,
    )
  })
}

test "a short route is found far from a1, and across the join" with scenarios {
  with_tool(() => {
    expect_answer(
      "route wazir 0:10 0:100 0:1000 0:10000 --size 100000x100000 --from eccn5000 --to eccn95000",
      "9 jumps: eccn5000 eccn15000 eccn25000 eccn35000 eccn45000 eccn55000 eccn65000 eccn75000 "
        + "eccn85000 eccn95000",
    )
    expect_answer(
      "route knight 10:21 100:201 1000:2001 --wrap --size 100000x100000 "
        + "--from ejmv40000 --to gjh60010",
      "10 jumps: ejmv40000 ekzh42001 emlt44002 enyf46003 epkr48004 eqxd50005 all52006 bxx54007 "
        + "dkj56008 ewv58009 gjh60010",
    )
  })
}

test "a piece that's shut in at its start is cut off, on a large board" with scenarios {
  (piece, from, to) = each(("1,-1 1,-2", "a1", "b2"), ("1,-1 2,-3", "b1", "eccn50000"))
  with_tool(
    () => expect_answer(
      "route {piece} --size 100000x100000 --from {from} --to {to}",
      "{to} is cut off from {from} by the edges. The endless board has a route.",
      exit_code: 1,
    )
  )
}

test "route refuses a square that isn't on the board" with scenarios {
  with_tool(() => {
    expect_refusal("route knight --from i1 --to a1", "i1 isn't on the board")
    expect_refusal("route knight --from a1 --to a9", "a9 isn't on the board")
    expect_refusal("route knight --from 1,1 --to a1", "\"1,1\" isn't a square")
  })
}

test "route goes around a drawn board's holes, or leaps them" with scenarios {
  with_tool(() => {
    expect_answer("route wazir --board wall --from a1 --to a3", "6 jumps: a1 b1 c1 c2 c3 b3 a3")
    expect_answer("route dabbaba --board wall --from a1 --to a3", "1 jump: a1 a3")
    expect run_command("route 2,0 --board - --from a1 --to c1", input: ".#.")
      == CommandResult { stdout: "1 jump: a1 c1\n" }
    expect_refusal("route wazir --board wall --from a1 --to a2", "a2 isn't on the board")
  })
}

test "a board that can't be read is refused" with scenarios {
  with_tool(() => {
    route = "route wazir --from a1 --to a1 --board"
    expect_refusal("{route} missing", "no such file")
    expect_refusal("{route} ragged", "ragged: line 2: this row isn't as long as the first")
    expect_refusal("{route} ragged", "write # where there's no square")
    expect_refusal("{route} typo", "typo: line 1: write . for a square")
    expect_refusal("{route} empty", "empty: the drawing is empty")
    expect_refusal("{route} wall --size 3x3", "not both")
  })
}

test "a drawing with a gap in it is refused, at the first line at fault" with scenarios {
  with_tool(() => {
    route = "route wazir --board - --from a1"
    for (arguments, input, line) in [
      ("{route} --to f1", "... ...\n... ...\n", 1),
      ("map wazir --board slant.txt --from a1", "", 3),
      ("{route} --to a3", "...\n...\n \t\n...\n", 3),
    ] {
      expect_refusal(arguments, "line {line}: ", input)
      expect_refusal(arguments, "write # where there's no square", input)
    }
  })
}

test "even spacing makes no gap" with scenarios {
  with_tool(() => {
    input = "\n  . . .  \r\n  # # .\r\n  . . .\t\r\n \n\n"
    expect run_command("route wazir --board - --from a1 --to a3", input: input)
      == CommandResult { stdout: "6 jumps: a1 b1 c1 c2 c3 b3 a3\n" }
  })
}

test "map shows the square that a knight can't reach on a small board" with scenarios {
  with_tool(
    () => expect_answer(
      "map knight --size 3x3 --from a1",
      """
        3  2 1 4
        2  3 x 1
        1  0 3 2
           a b c

        Reached from a1: 8 squares, in at most 4 jumps
        In other classes (.): 0 squares
        Cut off by the edges (x): 1 square: b2
        """,
    )
  )
}

test "map tells holes, other classes and cut-off squares apart" with scenarios {
  with_tool(() => {
    expect_answer(
      "map ferz --board wall --from c2",
      """
        3  . 1 .
        2  # # 0
        1  . 1 .
           a b c

        Reached from c2: 3 squares, in at most 1 jump
        In other classes (.): 4 squares
        Cut off by the edges (x): 0 squares
        """,
    )
    expect_answer(
      "map ferz --board wall --from a1",
      """
        3  x . x
        2  # # .
        1  0 . x
           a b c

        Reached from a1: 1 square, in at most 0 jumps
        In other classes (.): 3 squares
        Cut off by the edges (x): 3 squares: c1 a3 c3
        """,
    )
    expect_refusal("map ferz --board wall --from b2", "b2 isn't on the board")
  })
}

test "map widens its columns for long routes" with scenarios {
  with_tool(() => {
    expect run_command("map wazir --size 11x1 --from a1").stdout
      .starts_with("1   0  1  2  3  4  5  6  7  8  9 10\n    a  b  c")
  })
}

test "a picture of more than 25,000,000 squares is refused" with scenarios {
  with_tool(() => {
    expect_refusal("map wazir --size 281474976710657x1 --from a1", "25,000,000")
    expect_refusal("map knight --size 100000x100000 --from a1", "25,000,000")
    expect_refusal("colors camel --size 25000001x1", "25,000,000")
    expect_refusal("colors camel --size 99999999999999999999x1", "25,000,000")
  })
}

test "a square that's off the board is reported before a picture that's too large" with scenarios {
  with_tool(() => {
    expect_refusal("map knight --wrap --size 6000x6000 --from a6001", "a6001 isn't on the board")
  })
}

test "a refused size is told the limit of its own command" with scenarios {
  with_tool(() => {
    expect_refusal("regions knight --size 10001x1", "too large to split: the most is 10,000 ")
    expect_refusal("colors knight --size 5001x5000", "too large to draw: the most is 25,000,000 ")
    expect_refusal("map knight --size 5001x5000 --from a1", "to draw: the most is 25,000,000 ")
    expect_refusal("regions knight --size 0x3", "with 1 to 10,000 squares")
    expect_refusal("colors knight --size 0x3", "with 1 to 25,000,000 squares")
    expect_refusal("map knight --size 0x3 --from a1", "with 1 to 25,000,000 squares")
    expect_refusal("route knight --size 0x3 --from a1 --to a1", "with 1 to 2^48 squares")
  })
}

test "no size hides a mistyped jump or square" with scenarios {
  size = each("100000x100000", "100000000x100000000", "99999999999999999999x1")
  with_tool(() => {
    expect_refusal("colors rook --size {size}", "\"rook\" isn't a jump")
    expect_refusal("map rook --size {size} --from a1", "\"rook\" isn't a jump")
    expect_refusal("regions rook --size {size}", "\"rook\" isn't a jump")
    expect_refusal("map knight --size {size} --from A1", "\"A1\" isn't a square")
    expect_refusal("route rook --size {size} --from a1 --to b3", "\"rook\" isn't a jump")
    expect_refusal("route knight --size {size} --from a1 --to 3b", "\"3b\" isn't a square")
    expect_refusal("map knight --size 100000x100000 --from a100001", "a100001 isn't on the board")
  })
}

fn result_of(answer: Answer) -> CommandResult {
  CommandResult { exit_code: if answer.is_negative { 1 } else { 0 }, stdout: answer.text }
}

// report.tests checks the answers. This checks that each command asks the right question.
test "each command passes on what it was given" (
  words: model.Words,
  sketch: Sketch,
  target: Vector,
  pick: u8,
) with scenarios {
  with_tool(() => {
    jumps = piece.parse_jumps(model.spelled(words))
    spelled = model.spelled(words).join(" ")
    expect run_command("describe {spelled}") == result_of(report.describe(jumps))
    expect run_command("reach {spelled} --to {target.x},{target.y}")
      == result_of(report.reach(jumps, target))

    (width, height) = sketch.shape.sides()
    size = Dimensions { width, height }
    expect run_command("colors {spelled} --size {width}x{height}")
      == result_of(report.colors(jumps, size, false))

    (start, end) = (sketch.start(), sketch.squares()[Int(pick) % sketch.squares().size])
    (from, to) = ("--from {square_name(start)}", "--to {square_name(end)}")
    expect run_command("map {spelled} --size {width}x{height} {from}")
      == result_of(report.map(jumps, Board.rectangle(size), start))

    drawn = board_of(sketch)
    expect run_command("map {spelled} --board - {from}", input: sketch.drawing())
      == result_of(report.map(jumps, drawn, start))
    expect run_command("route {spelled} --board - {from} {to}", input: sketch.drawing())
      == result_of(report.route(jumps, drawn, start, end))
    expect run_command("regions {spelled} --board -", input: sketch.drawing())
      == result_of(report.regions(jumps, drawn, false))

    joined = board_of(sketch, wraps: true)
    expect run_command("map {spelled} --board - --wrap {from}", input: sketch.drawing())
      == result_of(report.map(jumps, joined, start))
    expect run_command("route {spelled} --board - --wrap {from} {to}", input: sketch.drawing())
      == result_of(report.route(jumps, joined, start, end))
  })
}

test "a board is 8x8, and colors draws 12x12, unless there's a size" with scenarios {
  with_tool(() => {
    expect run_command("map camel --from a1") == run_command("map camel --from a1 --size 8x8")
    expect run_command("regions camel") == run_command("regions camel --size 8x8")
    expect run_command("colors camel") == run_command("colors camel --size 12x12")
  })
}

test "the README's zebra" with scenarios {
  with_tool(
    () => expect_answer(
      "map zebra --size 5x5 --from c1",
      """
        5  x 3 8 3 x
        4  1 6 x 6 1
        3  4 x x x 4
        2  7 2 x 2 7
        1  x 5 0 5 x
           a b c d e

        Reached from c1: 16 squares, in at most 8 jumps
        In other classes (.): 0 squares
        Cut off by the edges (x): 9 squares: a1 e1 c2 b3 c3 d3 c4 a5 e5
        """,
    )
  )
}

test "regions shows how a zebra splits a small board" with scenarios {
  with_tool(
    () => expect_answer(
      "regions zebra --size 5x5",
      """
        5  A B B B A
        4  B B A B B
        3  B A C A B
        2  B B A B B
        1  A B B B A
           a b c d e

        Regions: 3
        Classes on this board: 1
        A: 8 squares, longest trip 4 jumps, a1 to e5
        B: 16 squares, longest trip 8 jumps, b1 to d5; cut off from A by the edges
        C: 1 square, stuck on c3; cut off from A by the edges
        Extra leap: 5 would join all the regions: 0:1 1:1 0:2 1:2 2:2
        """,
    )
  )
}

test "regions blames the edges only within a class" with scenarios {
  with_tool(
    () => expect_answer(
      "regions camel --size 4x4",
      """
        4  B A B A
        3  A E F B
        2  B C D A
        1  A B A B
           a b c d

        Regions: 6
        Classes on this board: 2
        A: 6 squares, longest trip 3 jumps, a1 to d4
        B: 6 squares, longest trip 3 jumps, b1 to a2
        C: 1 square, stuck on b2; cut off from A by the edges
        D: 1 square, stuck on c2; cut off from B by the edges
        E: 1 square, stuck on b3; cut off from B by the edges
        F: 1 square, stuck on c3; cut off from A by the edges
        Extra leap: 2 would join all the regions: 0:1 1:2
        """,
    )
  )
}

test "a class that has only holes isn't on the board" with scenarios {
  with_tool(() => {
    expect run_command("regions ferz --board -", input: "#.\n.#\n").stdout
      .contains("\nRegions: 1\nClasses on this board: 1\n")
  })
}

test "a board in one region needs no extra leap" with scenarios {
  with_tool(
    () => expect_answer(
      "regions knight",
      """
        8  A A A A A A A A
        7  A A A A A A A A
        6  A A A A A A A A
        5  A A A A A A A A
        4  A A A A A A A A
        3  A A A A A A A A
        2  A A A A A A A A
        1  A A A A A A A A
           a b c d e f g h

        Regions: 1
        Classes on this board: 1
        A: 64 squares, longest trip 6 jumps, a1 to h8
        Extra leap: none is needed
        """,
    )
  )
}

test "regions lists the leaps that cross a wall, shortest first" with scenarios {
  with_tool(
    () => expect_answer(
      "regions wazir --board -",
      """
        2  A A # B B
        1  A A # B B
           a b c d e

        Regions: 2
        Classes on this board: 1
        A: 4 squares, longest trip 2 jumps, a1 to b2
        B: 4 squares, longest trip 2 jumps, d1 to e2; cut off from A by the edges
        Extra leap: 6 would join all the regions: 0:2 1:2 0:3 1:3 0:4 1:4
        """,
      input: ". . # . .\n. . # . .\n",
    )
  )
}

test "regions says when no one leap would join them all" with scenarios {
  with_tool(
    () => expect_answer(
      "regions wazir --board -",
      """
        1  A # B # # C
           a b c d e f

        Regions: 3
        Classes on this board: 1
        A: 1 square, stuck on a1
        B: 1 square, stuck on c1; cut off from A by the edges
        C: 1 square, stuck on f1; cut off from A by the edges
        Extra leap: no one leap would join all the regions
        """,
      input: ".#.##.\n",
    )
  )
}

test "a drawing of only holes has no regions" with scenarios {
  with_tool(
    () => expect_answer(
      "regions knight --board -",
      """
        1  # #
           a b

        Regions: 0
        Classes on this board: 0
        Extra leap: none is needed
        """,
      input: "##\n",
    )
  )
}

test "regions paints its letters, but not the holes" with scenarios {
  (a, b) = ("\u{1b}[30;48;5;222m A\u{1b}[0m", "\u{1b}[30;48;5;117m B\u{1b}[0m")
  with_tool(
    () => expect_answer(
      "regions ferz --board - --color on",
      """
        3  #{b}
        2 {b} #
        1 {a}{b}
           a b

        Regions: 2
        Classes on this board: 2
        A: 1 square, stuck on a1
        B: 3 squares, longest trip 2 jumps, b1 to b3
        Extra leap: 2 would join all the regions: 0:1 1:2
        """,
      input: "#.\n.#\n..\n",
    )
  )
}

test "a leap may span the whole board, and leaps of one length go by M" with scenarios {
  with_tool(() => {
    expect run_command("regions 0,0 --board -", input: "##.\n.##\n").stdout
      .ends_with("\nExtra leap: 1 would join all the regions: 1:2\n")
    expect run_command("regions wazir --board -", input: "....#.\n".repeat(5)).stdout
      .contains(" 3:3 2:4 0:5 3:4 1:5 ")
  })
}

test "regions paints when colors would" with scenarios {
  with_tool(() => {
    expect is_painted("regions ferz", has_terminal: true)
    expect not is_painted("regions ferz", has_terminal: false)
    expect is_painted("regions ferz --color on", has_terminal: false)
    expect not is_painted("regions ferz --color off", has_terminal: true)
    expect not is_painted("NO_COLOR=1 regions ferz", has_terminal: true)
  })
}

test "regions refuses a board of more than 10,000 squares, holes included" with scenarios {
  with_tool(() => {
    for size in ["101x100", "10001x1", "1x10001", "5001x5000", "281474976710657x1"] {
      expect_refusal("regions knight --size {size}", "10,000 squares")
    }

    expect_refusal("regions knight --size 99999999999999999999x1", "10,000 squares")
    expect_refusal("regions knight --board -", "10,000 squares", "." + "#".repeat(10_000))
  })
}

test "regions refuses what map would, and takes no start" with scenarios {
  with_tool(() => {
    expect_refusal("regions rook --board missing", "\"rook\" isn't a jump")
    expect_refusal("regions knight --board missing", "no such file")
    expect_refusal("regions knight --board wall --size 101x100", "not both")
    expect_refusal("regions knight --size 0x3", "\"0x3\" isn't a size")
    expect_refusal("regions knight --board -", "line 2: ", ".".repeat(10_001) + "\n.")
    expect_refusal("regions knight --from a1", "--from")
  })
}

test "the help lists regions" with scenarios {
  with_tool(() => { expect run_command("--help").stdout.contains("  regions ") })
}

test "route crosses the join with --wrap" with scenarios {
  with_tool(() => {
    expect_answer("route knight --wrap --from a1 --to h3", "1 jump: a1 h3")
    expect_answer("route wazir --wrap --from b1 --to g1", "3 jumps: b1 a1 h1 g1")
    expect_answer("route --wrap wazir --from g1 --to b1", "3 jumps: g1 h1 a1 b1")
    expect_answer("route 9223372036854775807,1 1,0 --wrap --from a1 --to g3", "2 jumps: a1 h2 g3")
  })
}

test "a cylinder's top and bottom are still edges" with scenarios {
  with_tool(() => {
    expect_answer("route wazir --size 1x4 --wrap --from a1 --to a4", "3 jumps: a1 a2 a3 a4")
  })
}

test "a drawing is joined at its full width, holes included" with scenarios {
  with_tool(() => {
    expect_answer(
      "route wazir --board - --wrap --from a1 --to c1",
      "c1 is cut off from a1 by the edges. The endless cylinder of width 4 has a route.",
      exit_code: 1,
      input: ".#.#\n",
    )
    expect_answer(
      "map ferz --board - --wrap --from a1",
      """
        4  . x . x
        3  # # # #
        2  . # . 1
        1  0 . 2 .
           a b c d

        Reached from a1: 3 squares, in at most 2 jumps
        In other classes (.): 6 squares
        Cut off by the edges (x): 2 squares: b4 d4
        """,
      input: "....\n####\n.#..\n....\n",
    )
  })
}

test "a zebra reaches all of a small cylinder" with scenarios {
  with_tool(
    () => expect_answer(
      "map zebra --size 5x5 --from c1 --wrap",
      """
        5  3 2 2 2 3
        4  1 3 4 3 1
        3  1 3 4 3 1
        2  3 2 2 2 3
        1  4 2 0 2 4
           a b c d e

        Reached from c1: 25 squares, in at most 4 jumps
        In other classes (.): 0 squares
        Cut off by the edges (x): 0 squares
        """,
    )
  )
}

test "a ferz keeps its color only on a cylinder of even width" with scenarios {
  with_tool(() => {
    expect_answer(
      "route ferz --size 4x2 --wrap --from a1 --to b1",
      """
        b1 can never be reached from a1, on any cylinder of width 4.
        For every jump, x - y is a multiple of 2, but for the offset 1,0 it is 1.
        """,
      exit_code: 1,
    )
    expect_answer("route ferz --size 3x2 --wrap --from a1 --to b1", "2 jumps: a1 c2 b1")
    expect_answer(
      "route ferz --size 3x1 --wrap --from a1 --to b1",
      "b1 is cut off from a1 by the edges. The endless cylinder of width 3 has a route.",
      exit_code: 1,
    )
    expect run_command("map ferz --size 3x1 --wrap --from a1").stdout.starts_with("1  0 x x\n")
  })
}

test "with --wrap, a refusal names the cylinder's width, holes included" with scenarios {
  with_tool(() => {
    route = "route ferz --from a1 --to b1"
    never_on = "b1 can never be reached from a1, on any"
    reason = "For every jump, x - y is a multiple of 2, but for the offset 1,0 it is 1."
    expect_answer("{route} --size 7x8", "{never_on} board.\n{reason}", exit_code: 1)
    expect_answer("{route} --wrap", "{never_on} cylinder of width 8.\n{reason}", exit_code: 1)
    expect_answer(
      "{route} --wrap --board -",
      "{never_on} cylinder of width 4.\n{reason}",
      exit_code: 1,
      input: "...#\n...#\n",
    )
    expect_answer(
      "{route} --wrap --size 1000x1",
      "{never_on} cylinder of width 1000.\n{reason}",
      exit_code: 1,
    )
    expect_answer(
      "{route} --wrap --size 1001x1",
      "b1 is cut off from a1 by the edges. The endless cylinder of width 1001 has a route.",
      exit_code: 1,
    )
  })
}

test "--wrap changes no limit or error, and takes no value" with scenarios {
  with_tool(() => {
    expect_refusal("route knight --wrap --from i1 --to a1", "i1 isn't on the board")
    expect_refusal("route wazir --wrap --board wall --from a1 --to a2", "a2 isn't on the board")
    expect_refusal("route knight --wrap --size 281474976710657x1 --from a1 --to a1", "2^48")
    expect_refusal("map knight --wrap --size 5000x5001 --from a1", "25,000,000")
    expect_refusal("map knight --wrap=yes --from a1", "--wrap")
  })
}

test "only route and map take --wrap, and their help lists it" with scenarios {
  with_tool(() => {
    for command in ["describe knight", "reach knight --to 1,0", "colors knight", "regions knight"] {
      expect_refusal("{command} --wrap", "unknown option --wrap")
    }

    for command in ["route", "map"] {
      expect run_command("{command} --help").stdout.contains("\n  --wrap ")
    }
  })
}
