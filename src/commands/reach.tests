// What `reach` prints.
import server/scenarios
import ./helpers { expect_answer, expect_refusal, with_tool }

test "reach says yes, or gives the reason and exits with 1" with scenarios {
  with_tool(() => {
    expect_answer("reach knight --to -7,0", "-7,0 can be reached. The piece reaches every square.")
    expect_answer(
      "reach alfil --to 2,0",
      lines: """
        2,0 can never be reached.
        For every jump, x - y is a multiple of 4, but for the offset 2,0 it is 2.
        """,
      exit_code: 1,
    )
    expect_answer(
      "reach 1,2 --to 2,2",
      lines: """
        2,2 can never be reached.
        For every jump, 2x - y is 0, but for the offset 2,2 it is 2.
        """,
      exit_code: 1,
    )
    expect_answer(
      "reach 2,1 -1,2 --to 1,0",
      lines: """
        1,0 can never be reached.
        For every jump, x - 2y is a multiple of 5, but for the offset 1,0 it is 1.
        """,
      exit_code: 1,
    )
    expect_refusal("reach knight --to a1", "\"a1\" isn't an offset")
  })
}

test "an offset may have a plus sign and leading zeros" with scenarios {
  with_tool(
    () => expect_answer(
      "reach camel --to +03,-001",
      "3,-1 can be reached. The piece reaches the squares where x - y is a multiple of 2.",
    )
  )
}
