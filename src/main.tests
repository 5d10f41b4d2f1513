// These tests run the real main on a simulated machine.
import server/scenarios { CommandResult, run_command }

fn with_tool(scene: fn()) { scenarios.run(main, autostart: false, scene) }

// Expects the command to print nothing but an error that has these words in it, and exit with 2.
fn expect_refusal(arguments: Str, words: Str) {
  outcome = run_command(arguments)
  expect outcome.exit_code == 2 and outcome.stdout == ""
  expect outcome.stderr.contains(words)
}

// Expects the command to print these lines and no error.
fn expect_answer(arguments: Str, lines: Str, exit_code: Int = 0) {
  expect run_command(arguments) == CommandResult { exit_code, stdout: "{lines}\n" }
}

test "describe a piece that is bound to one color" with scenarios {
  with_tool(
    () => expect_answer(
      "describe camel",
      """
        Jumps:      1,3 1,-3 3,1 3,-1 (and in reverse)
        Basis:      2,0 1,1
        Classes:    2
        """,
    )
  )
}

test "describe a piece that keeps to a line" with scenarios {
  with_tool(
    () => expect_answer(
      "describe -4,6 6,-9",
      """
        Jumps:      -4,6 6,-9 (and in reverse)
        Basis:      -2,3
        Classes:    infinitely many
        """,
    )
  )
}

test "describe a piece that can't move" with scenarios {
  with_tool(
    () => expect_answer(
      "describe 0,0",
      """
        Jumps:      0,0 (and in reverse)
        Basis:      none
        Classes:    infinitely many
        """,
    )
  )
}

test "a missing or unknown jump is refused" with scenarios {
  with_tool(() => {
    expect_refusal("describe", "too few arguments")
    expect_refusal("describe knight rook", "leaper: \"rook\" isn't a jump")
  })
}
