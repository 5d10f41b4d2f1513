import ./model { Known, Words, with_reverses }

// Reads the words, and writes out their jumps.
fn listing(words: [Text]) -> Text { parse_jumps(words).map(jump => "{jump}").join(" ") }

test "a vector is one jump, and a leap or a name has every direction" {
  expect listing(["-3,1"]) == "-3,1"
  expect listing(["1:2"]) == "1,2 1,-2 2,1 2,-1"
  expect listing(["knight"]) == listing(["1:2"])
  expect listing(["wazir", "ferz"]) == "0,1 1,0 1,1 1,-1"
}

test "a jump that is repeated or reversed counts once" {
  expect listing(["1,2", "-1,-2", "1,2", "0:0"]) == "1,2 0,0"
}

test "anything else is refused" {
  word = each("", "1", "1,", ",1", "1,2,3", "1:2,3", "1.5,2", "rook", "1, 2")
  expect listing([word]) fails UnknownJump { .. }
}

test "a number has to fit in 64 bits, and so does its negative" {
  expect listing(["-9223372036854775807,0"]) == "-9223372036854775807,0"
  expect listing(["-9223372036854775808,0"]) fails UnknownJump { .. }
  expect listing(["0,9223372036854775808"]) fails UnknownJump { .. }
}

test "a printed vector reads back" (vector: Vector) { expect parse_vector("{vector}") == vector }

test "the zebra and the giraffe" {
  expect listing(["zebra"]) == "2,3 2,-3 3,2 3,-2"
  expect listing(["giraffe"]) == "1,4 1,-4 4,1 4,-1"
}

test "each name is the leaper that's known by it" {
  known = each(Known.all)
  expect with_reverses(parse_jumps([known.name])) == with_reverses(model.jumps_of([:name(known)]))
  expect Leaper.all.size == Known.all.size
}

test "the jumps are those that the words stand for, once each" (words: Words) {
  jumps = parse_jumps(model.spelled(words))
  expect with_reverses(jumps) == with_reverses(model.jumps_of(words))
  for at, jump in jumps { expect not with_reverses(jumps[..at]).has(jump) }
}
