// What `route` prints, on a flat board and then on a cylinder.
import server/scenarios { CommandResult, run_command }
import ./helpers { expect_answer, expect_refusal, with_tool }

test "route prints a shortest route" with scenarios {
  with_tool(() => {
    expect_answer("route knight --from a1 --to b2", "4 jumps: a1 b3 d2 c4 b2")
    expect_answer("route 26,0 --size 27x1 --from aa1 --to a1", "1 jump: aa1 a1")
    expect_answer("route knight --from c3 --to c3", "0 jumps: c3")
  })
}

test "route tells the edges from a divisibility reason" with scenarios {
  with_tool(() => {
    expect_answer(
      "route knight --size 3x3 --from a1 --to b2",
      "b2 is cut off from a1 by the edges. The endless board has a route.",
      exit_code: 1,
    )
    expect_answer(
      "route camel --from h8 --to a2",
      """
        a2 can never be reached from h8, on any board.
        For every jump, x - y is a multiple of 2, but for the offset -7,-6 it is -1.
        """,
      exit_code: 1,
    )
  })
}

test "the README's camel" with scenarios {
  with_tool(() => {
    expect_answer("route camel --from a1 --to h8", "5 jumps: a1 b4 c1 d4 e7 h8")
    expect_answer(
      "route camel --from a1 --to a2",
      """
        a2 can never be reached from a1, on any board.
        For every jump, x - y is a multiple of 2, but for the offset 0,1 it is -1.
        """,
      exit_code: 1,
    )
  })
}

test "route refuses a square that isn't on the board" with scenarios {
  with_tool(() => {
    expect_refusal("route knight --from i1 --to a1", "i1 isn't on the board")
    expect_refusal("route knight --from a1 --to a9", "a9 isn't on the board")
    expect_refusal("route knight --from 1,1 --to a1", "\"1,1\" isn't a square")
  })
}

test "route goes around a drawn board's holes, or leaps them" with scenarios {
  with_tool(() => {
    expect_answer("route wazir --board wall --from a1 --to a3", "6 jumps: a1 b1 c1 c2 c3 b3 a3")
    expect_answer("route dabbaba --board wall --from a1 --to a3", "1 jump: a1 a3")
    expect run_command("route 2,0 --board - --from a1 --to c1", input: ".#.")
      == CommandResult { stdout: "1 jump: a1 c1\n" }
    expect_refusal("route wazir --board wall --from a1 --to a2", "a2 isn't on the board")
  })
}

test "a piece that's shut in at its start is cut off, on a large board" with scenarios {
  (piece, from, to) = each(("1,-1 1,-2", "a1", "b2"), ("1,-1 2,-3", "b1", "eccn50000"))
  with_tool(
    () => expect_answer(
      "route {piece} --size 100000x100000 --from {from} --to {to}",
      "{to} is cut off from {from} by the edges. The endless board has a route.",
      exit_code: 1,
    )
  )
}

test "a short route is found far from a1, and across the join" with scenarios {
  with_tool(() => {
    expect_answer(
      "route wazir 0:10 0:100 0:1000 0:10000 --size 100000x100000 --from eccn5000 --to eccn95000",
      "9 jumps: eccn5000 eccn15000 eccn25000 eccn35000 eccn45000 eccn55000 eccn65000 eccn75000 "
        + "eccn85000 eccn95000",
    )
    expect_answer(
      "route knight 10:21 100:201 1000:2001 --wrap --size 100000x100000 "
        + "--from ejmv40000 --to gjh60010",
      "10 jumps: ejmv40000 ekzh42001 emlt44002 enyf46003 epkr48004 eqxd50005 all52006 bxx54007 "
        + "dkj56008 ewv58009 gjh60010",
    )
  })
}

test "route crosses the join with --wrap" with scenarios {
  with_tool(() => {
    expect_answer("route knight --wrap --from a1 --to h3", "1 jump: a1 h3")
    expect_answer("route wazir --wrap --from b1 --to g1", "3 jumps: b1 a1 h1 g1")
    expect_answer("route --wrap wazir --from g1 --to b1", "3 jumps: g1 h1 a1 b1")
    expect_answer("route 9223372036854775807,1 1,0 --wrap --from a1 --to g3", "2 jumps: a1 h2 g3")
  })
}

test "a cylinder's top and bottom are still edges" with scenarios {
  with_tool(() => {
    expect_answer("route wazir --size 1x4 --wrap --from a1 --to a4", "3 jumps: a1 a2 a3 a4")
  })
}

test "a drawing is joined at its full width, holes included" with scenarios {
  with_tool(() => {
    expect_answer(
      "route wazir --board - --wrap --from a1 --to c1",
      "c1 is cut off from a1 by the edges. The endless cylinder of width 4 has a route.",
      exit_code: 1,
      input: ".#.#\n",
    )
  })
}

test "a ferz keeps its color only on a cylinder of even width" with scenarios {
  with_tool(() => {
    expect_answer(
      "route ferz --size 4x2 --wrap --from a1 --to b1",
      """
        b1 can never be reached from a1, on any cylinder of width 4.
        For every jump, x - y is a multiple of 2, but for the offset 1,0 it is 1.
        """,
      exit_code: 1,
    )
    expect_answer("route ferz --size 3x2 --wrap --from a1 --to b1", "2 jumps: a1 c2 b1")
    expect_answer(
      "route ferz --size 3x1 --wrap --from a1 --to b1",
      "b1 is cut off from a1 by the edges. The endless cylinder of width 3 has a route.",
      exit_code: 1,
    )
  })
}

test "with --wrap, a refusal names the cylinder's width, holes included" with scenarios {
  with_tool(() => {
    route = "route ferz --from a1 --to b1"
    never_on = "b1 can never be reached from a1, on any"
    reason = "For every jump, x - y is a multiple of 2, but for the offset 1,0 it is 1."
    expect_answer("{route} --size 7x8", "{never_on} board.\n{reason}", exit_code: 1)
    expect_answer("{route} --wrap", "{never_on} cylinder of width 8.\n{reason}", exit_code: 1)
    expect_answer(
      "{route} --wrap --board -",
      "{never_on} cylinder of width 4.\n{reason}",
      exit_code: 1,
      input: "...#\n...#\n",
    )
    expect_answer(
      "{route} --wrap --size 1000x1",
      "{never_on} cylinder of width 1000.\n{reason}",
      exit_code: 1,
    )
    expect_answer(
      "{route} --wrap --size 1001x1",
      "b1 is cut off from a1 by the edges. The endless cylinder of width 1001 has a route.",
      exit_code: 1,
    )
  })
}
