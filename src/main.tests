// These tests run the real main on a simulated machine.
import server/scenarios { CommandResult, run_command }

fn with_tool(scene: fn()) { scenarios.run(main, autostart: false, scene) }

// Expects the command to print nothing but an error that has these words in it, and exit with 2.
fn expect_refusal(arguments: Str, words: Str) {
  outcome = run_command(arguments)
  expect outcome.exit_code == 2 and outcome.stdout == ""
  expect outcome.stderr.contains(words)
}

test "describe lists the jumps" with scenarios {
  with_tool(() => {
    expect run_command("describe ferz -1,2")
      == CommandResult { stdout: "Jumps: 1,1 1,-1 -1,2 (and in reverse)\n" }
  })
}

test "a missing or unknown jump is refused" with scenarios {
  with_tool(() => {
    expect_refusal("describe", "too few arguments")
    expect_refusal("describe knight rook", "leaper: \"rook\" isn't a jump")
  })
}
