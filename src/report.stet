// Words the answer to each command.
import ./piece { Vector }

// What a command prints. If it was asked for a way to a square and there's none, it `is_negative`.
pub data Answer { text: Text, is_negative: Bool = false }

pub fn describe(jumps: [Vector]) -> Answer {
  listed = jumps.map(jump => "{jump}").join(" ")
  Answer { text: "Jumps: {listed} (and in reverse)\n" }
}
