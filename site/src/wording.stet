// Writes lists the way that the page's sentences need them.
import ./lattice { Strip }

// The rows come first, as in "1, 2, A and B".
pub fn names_of(strips: Set<Strip>) -> Text {
  in_a_sentence(strips.keys().sorted_by(order_of).map(strip => strip.label()))
}

fn order_of(strip: Strip) -> (Bool, Int) { (strip is :upright(_), strip.position()) }

// Joins words as in "A, B and C".
pub fn in_a_sentence(words: [Text]) -> Text {
  if words.size < 2 { return words.join("") }
  words[..words.size - 1].join(", ") + " and " + words[words.size - 1]
}
