// What `regions` prints, when it paints, and what it refuses.
import server/scenarios { run_command }
import ./helpers { expect_answer, expect_refusal, is_painted, with_tool }

test "regions shows how a zebra splits a small board" with scenarios {
  with_tool(
    () => expect_answer(
      "regions zebra --size 5x5",
      """
        5  A B B B A
        4  B B A B B
        3  B A C A B
        2  B B A B B
        1  A B B B A
           a b c d e

        Regions: 3
        Classes on this board: 1
        A: 8 squares, longest trip 4 jumps, a1 to e5
        B: 16 squares, longest trip 8 jumps, b1 to d5; cut off from A by the edges
        C: 1 square, stuck on c3; cut off from A by the edges
        Extra leap: 5 would join all the regions: 0:1 1:1 0:2 1:2 2:2
        """,
    )
  )
}

test "regions blames the edges only within a class" with scenarios {
  with_tool(
    () => expect_answer(
      "regions camel --size 4x4",
      """
        4  B A B A
        3  A E F B
        2  B C D A
        1  A B A B
           a b c d

        Regions: 6
        Classes on this board: 2
        A: 6 squares, longest trip 3 jumps, a1 to d4
        B: 6 squares, longest trip 3 jumps, b1 to a2
        C: 1 square, stuck on b2; cut off from A by the edges
        D: 1 square, stuck on c2; cut off from B by the edges
        E: 1 square, stuck on b3; cut off from B by the edges
        F: 1 square, stuck on c3; cut off from A by the edges
        Extra leap: 2 would join all the regions: 0:1 1:2
        """,
    )
  )
}

test "a class that has only holes isn't on the board" with scenarios {
  with_tool(() => {
    expect run_command("regions ferz --board -", input: "#.\n.#\n").stdout
      .contains("\nRegions: 1\nClasses on this board: 1\n")
  })
}

test "a drawing of only holes has no regions" with scenarios {
  with_tool(
    () => expect_answer(
      "regions knight --board -",
      """
        1  # #
           a b

        Regions: 0
        Classes on this board: 0
        Extra leap: none is needed
        """,
      input: "##\n",
    )
  )
}

test "a board in one region needs no extra leap" with scenarios {
  with_tool(
    () => expect_answer(
      "regions knight",
      """
        8  A A A A A A A A
        7  A A A A A A A A
        6  A A A A A A A A
        5  A A A A A A A A
        4  A A A A A A A A
        3  A A A A A A A A
        2  A A A A A A A A
        1  A A A A A A A A
           a b c d e f g h

        Regions: 1
        Classes on this board: 1
        A: 64 squares, longest trip 6 jumps, a1 to h8
        Extra leap: none is needed
        """,
    )
  )
}

test "regions lists the leaps that cross a wall, shortest first" with scenarios {
  with_tool(
    () => expect_answer(
      "regions wazir --board -",
      """
        2  A A # B B
        1  A A # B B
           a b c d e

        Regions: 2
        Classes on this board: 1
        A: 4 squares, longest trip 2 jumps, a1 to b2
        B: 4 squares, longest trip 2 jumps, d1 to e2; cut off from A by the edges
        Extra leap: 6 would join all the regions: 0:2 1:2 0:3 1:3 0:4 1:4
        """,
      input: ". . # . .\n. . # . .\n",
    )
  )
}

test "a leap may span the whole board, and leaps of one length go by M" with scenarios {
  with_tool(() => {
    expect run_command("regions 0,0 --board -", input: "##.\n.##\n").stdout
      .ends_with("\nExtra leap: 1 would join all the regions: 1:2\n")
    expect run_command("regions wazir --board -", input: "....#.\n".repeat(5)).stdout
      .contains(" 3:3 2:4 0:5 3:4 1:5 ")
  })
}

test "regions says when no one leap would join them all" with scenarios {
  with_tool(
    () => expect_answer(
      "regions wazir --board -",
      """
        1  A # B # # C
           a b c d e f

        Regions: 3
        Classes on this board: 1
        A: 1 square, stuck on a1
        B: 1 square, stuck on c1; cut off from A by the edges
        C: 1 square, stuck on f1; cut off from A by the edges
        Extra leap: no one leap would join all the regions
        """,
      input: ".#.##.\n",
    )
  )
}

test "regions paints its letters, but not the holes" with scenarios {
  (a, b) = ("\u{1b}[30;48;5;222m A\u{1b}[0m", "\u{1b}[30;48;5;117m B\u{1b}[0m")
  with_tool(
    () => expect_answer(
      "regions ferz --board - --color on",
      """
        3  #{b}
        2 {b} #
        1 {a}{b}
           a b

        Regions: 2
        Classes on this board: 2
        A: 1 square, stuck on a1
        B: 3 squares, longest trip 2 jumps, b1 to b3
        Extra leap: 2 would join all the regions: 0:1 1:2
        """,
      input: "#.\n.#\n..\n",
    )
  )
}

test "regions paints when colors would" with scenarios {
  with_tool(() => {
    expect is_painted("regions ferz", has_terminal: true)
    expect not is_painted("regions ferz", has_terminal: false)
    expect is_painted("regions ferz --color on", has_terminal: false)
    expect not is_painted("regions ferz --color off", has_terminal: true)
    expect not is_painted("NO_COLOR=1 regions ferz", has_terminal: true)
  })
}

test "regions refuses a board of more than 10,000 squares, holes included" with scenarios {
  with_tool(() => {
    for size in ["101x100", "10001x1", "1x10001", "5001x5000", "281474976710657x1"] {
      expect_refusal("regions knight --size {size}", "10,000 squares")
    }

    expect_refusal("regions knight --size 99999999999999999999x1", "10,000 squares")
    expect_refusal("regions knight --board -", "10,000 squares", "." + "#".repeat(10_000))
  })
}

test "regions refuses what map would, and takes no start" with scenarios {
  with_tool(() => {
    expect_refusal("regions rook --board missing", "\"rook\" isn't a jump")
    expect_refusal("regions knight --board missing", "no such file")
    expect_refusal("regions knight --board wall --size 101x100", "not both")
    expect_refusal("regions knight --size 0x3", "\"0x3\" isn't a size")
    expect_refusal("regions knight --board -", "line 2: ", ".".repeat(10_001) + "\n.")
    expect_refusal("regions knight --from a1", "--from")
  })
}

test "the help lists regions" with scenarios {
  with_tool(() => { expect run_command("--help").stdout.contains("  regions ") })
}
