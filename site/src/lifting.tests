import ./charts { lattice_of }
import ./lattice { Pass }

fn dropped(chart: Str) -> Text {
  lattice = lattice_of(chart)
  lattice.strips().difference(kept_strips(lattice)).map(strip => strip.label()).sorted().join(" ")
}

test "a checker holds together" {
  expect dropped("o. .o") == ""
  expect dropped("o.o. .o.o o.o. .o.o") == ""
}

test "a strip that's always on top drops, and so does one that's always underneath" {
  expect dropped("o.o. .o.o oooo .o.o") == "3"
  expect dropped("o.o. .o.o o.o. ....") == "4"
  expect dropped("o.o. .ooo o.o. .ooo") == "C"
}

test "a strip drops if only a loose strip was holding it" {
  // Upright C is over row 3 and under the others, but row 3 is under everything.
  expect dropped("o.o .oo ...") == "3 C"
}

test "a group can lift free though each of its strips goes both over and under" {
  // Rows 1 and 2 are woven with uprights A and B, and that mat lies on top of a larger one.
  expect dropped("o.ooo .oooo ..o.o ...o. ..o.o") == "1 2 A B"
}

test "of two pieces of the same size, the upper one is kept" {
  expect dropped("o.oo .ooo ..o. ...o") == "3 4 C D"
}

test "everything drops if nothing is woven together" {
  expect dropped("ooo ooo ooo") == "1 2 3 A B C"
  expect dropped("o.o o.o o.o") == "1 2 3 A B C"
  expect dropped("o") == "1 A"
}

// This tries every group, with a bit for each upright and a bit for each row.
fn holds_by_trying_every_group(lattice: Lattice) -> Bool {
  everything = (1 << lattice.width) - 1
  for uprights in 0..=everything {
    for rows in 0..=everything {
      if (uprights, rows) == (0, 0) or (uprights, rows) == (everything, everything) { continue }
      var is_held_down = false
      for at, pass in lattice.passes {
        has_row = (rows >> (at / lattice.width)) & 1 == 1
        has_upright = (uprights >> (at % lattice.width)) & 1 == 1
        if has_row != has_upright and has_upright == (pass == :over) { is_held_down = true }
      }

      if not is_held_down { return false }
    }
  }

  true
}

test "nothing drops exactly when a search of every group finds none free" (passes: [Pass; 16]) {
  lattice = Lattice { width: 4, passes: passes.map(pass => pass) }
  expect (kept_strips(lattice).size == 8) == holds_by_trying_every_group(lattice)
}
