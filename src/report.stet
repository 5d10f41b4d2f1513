// Words the answer to each command.
import ./lattice { Lattice }
import ./piece { Vector }

// What a command prints. If it was asked for a way to a square and there's none, it `is_negative`.
pub data Answer { text: Text, is_negative: Bool = false }

pub fn describe(jumps: [Vector]) -> Answer {
  lattice = Lattice.of(jumps)
  listed = jumps.map(jump => "{jump}").join(" ")
  classes = lattice.class_count()?.decimal() else "infinitely many"
  text = """
    Jumps:      {listed} (and in reverse)
    Basis:      {basis_text(lattice)}
    Classes:    {classes}

    """

  Answer { text }
}

fn basis_text(lattice: Lattice) -> Text {
  var vectors = List<Text>()
  if not lattice.period.is_zero() { vectors.push("{lattice.period},0") }
  if not lattice.rise.is_zero() { vectors.push("{lattice.shift},{lattice.rise}") }
  if vectors.is_empty() { "none" } else { vectors.join(" ") }
}
