// What `map` prints, on a flat board and then on a cylinder.
import server/scenarios { run_command }
import ./helpers { expect_answer, expect_refusal, with_tool }

test "map shows the square that a knight can't reach on a small board" with scenarios {
  with_tool(
    () => expect_answer(
      "map knight --size 3x3 --from a1",
      """
        3  2 1 4
        2  3 x 1
        1  0 3 2
           a b c

        Reached from a1: 8 squares, in at most 4 jumps
        In other classes (.): 0 squares
        Cut off by the edges (x): 1 square: b2
        """,
    )
  )
}

test "the README's zebra" with scenarios {
  with_tool(
    () => expect_answer(
      "map zebra --size 5x5 --from c1",
      """
        5  x 3 8 3 x
        4  1 6 x 6 1
        3  4 x x x 4
        2  7 2 x 2 7
        1  x 5 0 5 x
           a b c d e

        Reached from c1: 16 squares, in at most 8 jumps
        In other classes (.): 0 squares
        Cut off by the edges (x): 9 squares: a1 e1 c2 b3 c3 d3 c4 a5 e5
        """,
    )
  )
}

test "map tells holes, other classes and cut-off squares apart" with scenarios {
  with_tool(() => {
    expect_answer(
      "map ferz --board wall --from c2",
      """
        3  . 1 .
        2  # # 0
        1  . 1 .
           a b c

        Reached from c2: 3 squares, in at most 1 jump
        In other classes (.): 4 squares
        Cut off by the edges (x): 0 squares
        """,
    )
    expect_answer(
      "map ferz --board wall --from a1",
      """
        3  x . x
        2  # # .
        1  0 . x
           a b c

        Reached from a1: 1 square, in at most 0 jumps
        In other classes (.): 3 squares
        Cut off by the edges (x): 3 squares: c1 a3 c3
        """,
    )
    expect_refusal("map ferz --board wall --from b2", "b2 isn't on the board")
  })
}

test "map widens its columns for long routes" with scenarios {
  with_tool(() => {
    expect run_command("map wazir --size 11x1 --from a1").stdout
      .starts_with("1   0  1  2  3  4  5  6  7  8  9 10\n    a  b  c")
  })
}

test "a zebra reaches all of a small cylinder" with scenarios {
  with_tool(
    () => expect_answer(
      "map zebra --size 5x5 --from c1 --wrap",
      """
        5  3 2 2 2 3
        4  1 3 4 3 1
        3  1 3 4 3 1
        2  3 2 2 2 3
        1  4 2 0 2 4
           a b c d e

        Reached from c1: 25 squares, in at most 4 jumps
        In other classes (.): 0 squares
        Cut off by the edges (x): 0 squares
        """,
    )
  )
}

test "map tells the squares of a drawn cylinder apart" with scenarios {
  with_tool(() => {
    expect_answer(
      "map ferz --board - --wrap --from a1",
      """
        4  . x . x
        3  # # # #
        2  . # . 1
        1  0 . 2 .
           a b c d

        Reached from a1: 3 squares, in at most 2 jumps
        In other classes (.): 6 squares
        Cut off by the edges (x): 2 squares: b4 d4
        """,
      input: "....\n####\n.#..\n....\n",
    )
  })
}

test "a cylinder of odd width has no other class for a ferz" with scenarios {
  with_tool(() => {
    expect run_command("map ferz --size 3x1 --wrap --from a1").stdout.starts_with("1  0 x x\n")
  })
}
