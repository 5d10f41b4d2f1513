// What `describe` prints.
import server/scenarios { run_command }
import ../model
import ../reader
import ./helpers { expect_answer, with_tool }

test "describe a piece that is bound to one color" with scenarios {
  with_tool(
    () => expect_answer(
      "describe camel",
      """
        Jumps:      1,3 1,-3 3,1 3,-1 (and in reverse)
        Basis:      2,0 1,1
        Reaches:    the squares where x - y is a multiple of 2
        Classes:    2
        Extra jump: 1,0 would join all the classes
        """,
    )
  )
}

test "describe a piece that keeps to a line" with scenarios {
  with_tool(
    () => expect_answer(
      "describe -4,6 6,-9",
      """
        Jumps:      -4,6 6,-9 (and in reverse)
        Basis:      -2,3
        Reaches:    the squares where y is a multiple of 3 and 3x + 2y is 0
        Classes:    infinitely many
        Extra jump: -1,1 would join all the classes
        """,
    )
  )
}

test "describe a piece that can't move" with scenarios {
  with_tool(
    () => expect_answer(
      "describe 0,0",
      """
        Jumps:      0,0 (and in reverse)
        Basis:      none
        Reaches:    the squares where y is 0 and x is 0
        Classes:    infinitely many
        Extra jump: 0:1 would join all the classes; no one vector would, since the piece can't move
        """,
    )
  )
}

test "describe is exact beyond 64 bits" with scenarios {
  (longest, area) = ("9223372036854775807", "85070591730234615847396907784232501250")
  with_tool(
    () => expect_answer(
      "describe {longest},1 -1,{longest} 1,-{longest}",
      """
        Jumps:      {longest},1 -1,{longest} (and in reverse)
        Basis:      {area},0 {longest},1
        Reaches:    the squares where x - {longest}y is a multiple of {area}
        Classes:    {area}
        Extra jump: 1,0 would join all the classes
        """,
    )
  )
}

test "describe suggests a leap where no one vector is enough" with scenarios {
  with_tool(
    () => expect_answer(
      "describe dabbaba",
      """
        Jumps:      0,2 2,0 (and in reverse)
        Basis:      2,0 0,2
        Reaches:    the squares where y is a multiple of 2 and x is a multiple of 2
        Classes:    4
        Extra jump: 0:1 would join all the classes; no one vector would, since every coordinate is a multiple of 2
        """,
    )
  )
}

test "describe suggests no jump where none is needed" with scenarios {
  with_tool(() => {
    expect run_command("describe knight").stdout.ends_with("Extra jump: none is needed\n")
  })
}

test "a piece that is given its extra jump has one class" (words: model.Words) with scenarios {
  with_tool(() => {
    command = "describe {model.spelled(words).join(" ")}"
    said = reader.blanks(run_command(command).stdout, "_\nClasses:    _\nExtra jump: _ _")
    if said[1] != "1" {
      expect run_command("{command} {said[2]}").stdout.contains("\nClasses:    1\n")
    }
  })
}
