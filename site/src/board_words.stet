// Puts a design's prospects into words, before it's ever baked.
import ./draft { Mend }
import ./lattice { Lattice, Strip }
import ./wording { in_a_sentence, names_of }

// What the board says of a lattice that would lose these strips.
pub fn forecast(dropped: Set<Strip>) -> Text {
  match dropped.size {
    0 => "It holds together"
    1 => "Strip {names_of(dropped)} would drop."
    else => "Strips {names_of(dropped)} would drop."
  }
}

// A sentence for each thing that Make it hold did.
pub fn about_mend(lattice: Lattice, mend: Mend) -> List<Text> {
  turned = "Turned {in_a_sentence(mend.turned.map(at => lattice.crossing_label(at)))}."
  if not mend.has_lost_mirror { return [turned] }
  [turned, "Mirror is now off, since keeping both sides alike would take more turns."]
}
