// What `colors` prints, and when it paints.
import server/scenarios { run_command }
import ./helpers { expect_answer, expect_refusal, is_painted, with_tool }

test "colors gives each class a letter" with scenarios {
  with_tool(() => {
    expect_answer(
      "colors 2,1 -1,2 --size 6x3",
      """
        2  B C D E A B
        1  D E A B C D
        0  A B C D E A
           0 1 2 3 4 5

        The piece can travel between squares that have the same letter, and no others.
        Classes: 5 (5 shown)
        """,
    )
    expect run_command("colors 0,1 --size 28x1").stdout.contains("  Y  Z AA AB\n")
    expect_refusal("colors knight --size 0x3", "\"0x3\" isn't a size")
  })
}

test "colors paints on a terminal, or when it's asked to" with scenarios {
  with_tool(() => {
    expect is_painted("colors ferz", has_terminal: true)
    expect is_painted("colors ferz --color on", has_terminal: false)
    expect not is_painted("colors ferz --color off", has_terminal: true)
    expect not is_painted("NO_COLOR=1 colors ferz", has_terminal: true)
  })
}

test "colors paints a terminal only if it can show colors" with scenarios {
  with_tool(() => {
    expect not is_painted("TERM=dumb colors ferz", has_terminal: true)
    expect is_painted("TERM=dumb colors ferz --color on", has_terminal: true)
    expect is_painted("TERM=xterm colors ferz", has_terminal: true)
    expect is_painted("TERM=xterm-256color NO_COLOR= colors ferz", has_terminal: true)
    expect not is_painted("TERM=xterm-256color colors ferz", has_terminal: false)
  })
}
