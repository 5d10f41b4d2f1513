import ./model { SmallPiece }
import ./piece

fn suggestion_for(words: [Text]) -> Suggestion { suggest(piece.parse_jumps(words)) }

test "well-known pieces" {
  expect suggestion_for(["knight"]) == :not_needed
  expect suggestion_for(["camel"]) == :add(Vector { x: 1, y: 0 })
  expect suggestion_for(["alfil"]) == :add_leap(Vector { x: 0, y: 1 }, whole(2))
  expect suggestion_for(["0,0"]) == :add_leap(Vector { x: 0, y: 1 }, whole(0))
}

test "a piece on a line may need a long jump" {
  expect suggestion_for(["9223372036854775807,9223372036854775805"])
    == :add(Vector { x: -4611686018427387903, y: -4611686018427387902 })
}

// A piece reaches everything if the areas that its pairs of jumps span have no common factor.
fn spans_board(jumps: [Vector]) -> Bool {
  var common = 0
  for a in jumps {
    for b in jumps { common = common.gcd(a.x * b.y - a.y * b.x) }
  }

  common == 1
}

fn squared_length(jump: Vector) -> Int { jump.x * jump.x + jump.y * jump.y }

test "the suggestion is a shortest jump that works" (pairs: SmallPiece) {
  jumps = model.vectors(pairs)
  working = model.nearby_squares().filter(extra => spans_board(jumps + [extra]))
  match suggest(jumps) {
    :not_needed => expect spans_board(jumps)
    :add_leap(leap, _) =>
      expect working.is_empty() and spans_board(jumps + model.leaps(leap.x, leap.y))
    :add(extra) => {
      expect not spans_board(jumps) and working.has(extra)
      expect working.all(other => squared_length(extra) <= squared_length(other))
    }
  }
}

test "jumps of any size get an answer" (jumps: List<Vector>) {
  if suggest(jumps) is :add(extra) { expect suggest(jumps + [extra]) == :not_needed }
}

test "a single jump of any size gets an answer" (jump: Vector) {
  expect (suggest([jump]) is :add(_)) == (jump.x.gcd(jump.y) == 1)
}
