// Runs the real main on a simulated machine, for main.tests and for each command's tests here.
import server/scenarios { CommandResult, run_command }
import ../main

pub fn with_tool(scene: fn()) {
  files = [
    ("wall", "...\n##.\n...\n"),
    ("ragged", "...\n..\n"),
    ("typo", "..o\n"),
    ("empty", ""),
    ("slant.txt", "\n  ...\n ...\n...\n"),
  ]

  scenarios.run(
    main.main,
    autostart: false,
    files: files.map(((name, text)) => (name, text.bytes)),
    scene,
  )
}

// Expects the command to print nothing but an error that has these words in it, and exit with 2.
pub fn expect_refusal(arguments: Str, words: Str, input: Str = "") {
  outcome = run_command(arguments, input: input)
  expect outcome.exit_code == 2 and outcome.stdout == ""
  expect outcome.stderr.contains(words)
}

// Expects the command to print these lines and no error.
pub fn expect_answer(arguments: Str, lines: Str, exit_code: Int = 0, input: Str = "") {
  expect run_command(arguments, input: input) == CommandResult { exit_code, stdout: "{lines}\n" }
}

pub fn is_painted(arguments: Str, has_terminal: Bool) -> Bool {
  run_command(arguments, has_terminal: has_terminal).stdout.contains("\u{1b}[30;48;5;222m")
}
