// Tries the rules for names by saving them in a notebook, which is where the rules are applied.
import sim

import ./charts { drawing_of, heart }
import ./notebook { Notebook, Refusal, names, with_heart }

test "a name's length is in characters as they're seen, and its case is ignored in any script" {
  var notebook = Notebook()
  notebook.save("a", "  {"e\u{301}".repeat(24)}  ", drawing_of(heart))
  notebook.save("b", "🥧".repeat(24), drawing_of(heart))
  expect notebook.save("c", "É".repeat(24), drawing_of(heart)) fails Refusal.taken_name
  expect notebook.save("c", "🥧".repeat(25), drawing_of(heart)) fails Refusal.long_name
}

// Every character that has one of these Unicode properties.
fn chars_with(properties: [Str]) -> List<Char> {
  var chars = List<Char>()
  for property in properties {
    for range in (unicode.property_ranges(property) else panic("it's known")).chunks(2) {
      for code in range[0]..=range[1] { chars.push(Char(code)) }
    }
  }

  chars
}

// The last is braille's blank.
const spaces = chars_with(["White_Space"]) + ['\u{2800}']

const invisibles = chars_with(["Default_Ignorable_Code_Point", "Cc"]).filter(c => not spaces.has(c))
  + ['\u{fff9}', '\u{fffa}', '\u{fffb}', '\u{fffc}']

test "no kind of space and no invisible character makes a name, or makes one differ" {
  set_time_limit(120s)
  var notebook = with_heart()
  lattice = drawing_of(heart)
  for c in spaces + invisibles {
    expect notebook.save("new", "{c} {c}", lattice) fails Refusal.no_name
    expect notebook.save("new", "{c} Cherry{c} {c}Checker {c}", lattice) fails Refusal.taken_name
    parted = if spaces.has(c) { "Cherry{c}Checker" } else { "He{c}art" }
    expect notebook.save("new", parted, lattice) fails Refusal.taken_name
  }
}

// The second letter is Cyrillic, and only looks like the first.
table Letter | lower: Str     | upper: Str {
  latin      | "c"            | "C"
  cyrillic   | "\u{441}"      | "\u{421}"
  accented   | "\u{e9}"       | "E\u{301}"
  cook       | "👩\u{200d}🍳" | "👩\u{200d}🍳"
}

type Word = List<Letter> where 1 <= it.size <= 2
type Words = List<Word> where 1 <= it.size <= 2

fn plainly(words: Words) -> Text {
  words.map(word => word.map(letter => letter.lower).join("")).join(" ")
}

fn some_of(chars: [Char], least: Int, most: Int) -> Text {
  List.filled_by(least + Sim.below(most - least + 1), _ => "{sim.one_of(chars)}").join("")
}

// Types the words in any case, with any spaces around them, and with invisible characters anywhere.
fn disguised(words: Words) -> Text {
  var typed = some_of(spaces, 0, 2)
  for word in words {
    for letter in word {
      for c in sim.one_of([letter.lower, letter.upper]).chars {
        typed.add("{c}{some_of(invisibles, 0, 1)}")
      }
    }

    typed.add(some_of(spaces, 1, 2) + some_of(invisibles, 0, 1) + some_of(spaces, 0, 1))
  }

  typed
}

test "however two names are typed, the second is taken just if it has the same words" (
  first: Words,
  other: Words,
) {
  second = each(first, other)
  var notebook = Notebook(), refusal: Refusal? = none
  notebook.save("first", disguised(first), drawing_of(heart))
  notebook.save("second", disguised(second), drawing_of(heart)) catch e { refusal = e }
  expect refusal == if first == second { Refusal.taken_name } else { none }
}

test "a name is counted and saved with one ordinary space between its words, and none around" (
  words: Words,
) {
  var notebook = Notebook()
  typed = plainly(words).replace(" ", some_of(spaces, 1, 30))
  notebook.save("a", some_of(spaces, 0, 30) + typed + some_of(spaces, 0, 30), drawing_of(heart))
  expect names(notebook) == [plainly(words)]
}
