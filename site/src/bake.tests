import ./charts { bake_of }
import ./lattice { Pass }
import ./recipe { Classic, classics }

test "every recipe woven without a mistake holds and wins three stars, however it's shifted" {
  for recipe in classics {
    pattern = recipe.pattern() else continue
    (leftmost, rightmost) = pattern.shifts(recipe.width())
    for shift in leftmost..=rightmost {
      var lattice = recipe.loom(false).lattice
      lattice.passes.extend(
        pattern.woven(recipe.width(), recipe.width(), shift: shift).passes[lattice.passes.size..]
      )
      bake = Bake(recipe, lattice)
      expect (recipe, shift, bake.holds(), bake.stars()) == (recipe, shift, true, 3)
    }
  }
}

// The menu's picture of a row, slid sideways. A player fills the gap at its end by carrying on
// "over one, under one" or "over two, under two", which is all that the page teaches.
fn slid_row(recipe: Recipe, row: Int, shift: Int) -> List<Pass> {
  run = if recipe.pattern() == some(:checker) { 1 } else { 2 }
  var passes = List.filled_by(recipe.width(), at => recipe.goal().passes[row * recipe.width() + at])
  if shift > 0 { passes.reverse() }
  for _ in 0..shift.abs() {
    passes.push(if passes[passes.size - run] == :over { :under } else { :over })
    _ = passes.remove(0)
  }

  if shift > 0 { passes.reverse() }
  passes
}

test "the judge asks for nothing but what the page shows and teaches, wherever it's slid to" {
  for recipe in classics {
    if recipe.pattern() is none { continue }

    // This takes the middle of the picture as far as the second upright from either end.
    for shift in 1 - recipe.width() / 2..recipe.width() - 1 - recipe.width() / 2 {
      var lattice = recipe.loom(false).lattice
      for row in recipe.given_rows()..recipe.width() {
        lattice.passes.extend(slid_row(recipe, row, shift))
      }

      bake = Bake(recipe, lattice)
      expect (recipe, shift, bake.holds(), bake.stars()) == (recipe, shift, true, 3)
    }
  }
}

test "every lattice on the menu is whole, and holds" {
  for recipe in classics {
    expect recipe.goal().passes.size == recipe.width() * recipe.width()
    expect Bake(recipe, recipe.goal()).holds()
  }
}

test "of 24 crossings, two mistakes leave two stars and six leave one" {
  expect bake_of(:cherry, "..o.o. .o.o.o o.o.o. .o.o.o").stars() == 2
  expect bake_of(:cherry, "..o.o. oo.o.o o.o.o. .o.o.o").stars() == 2
  expect bake_of(:cherry, "..o.o. oo.o.o ..o.o. .o.o.o").stars() == 1
  expect bake_of(:cherry, "..o.oo oo.o.. ..o.oo .o.o.o").stars() == 1
  expect bake_of(:cherry, "..o.oo oo.o.. ..o.oo oo.o.o").stars() == 0
}

test "exactly nine in ten is enough for two stars" {
  expect stars_for(4, 40) == 2 and stars_for(5, 40) == 1
}

test "a lattice that loses a strip wins nothing, though it has few mistakes" {
  bake = bake_of(:cherry, "o.o.o. .o.o.o oooooo .o.o.o")
  expect bake.dropped.keys() == [:row(4)]
  expect bake.marking?.mistakes.size == 3
  expect bake.stars() == 0
}

test "leaving the button alone, or holding it throughout, never wins a star" (is_held: Bool) {
  for recipe in classics {
    var loom = recipe.loom(false)
    loom.advance(600_000, is_held)
    bake = Bake(recipe, loom.lattice)
    expect loom.is_finished() and not bake.holds() and bake.stars() == 0
  }
}

test "on every pie, a mistake at the player's first or last crossing is counted" {
  for recipe in classics {
    if recipe.pattern() is none { continue }
    for wrong in [recipe.loom(false).lattice.passes.size, recipe.width() * recipe.width() - 1] {
      var lattice = recipe.goal()
      lattice.passes[wrong] = if lattice.passes[wrong] == :over { :under } else { :over }
      bake = Bake(recipe, lattice)
      expect (recipe, bake.marking?.mistakes else [], bake.stars()) == (recipe, [wrong], 2)
    }
  }
}

// The marks that are left, the stars, the first strip that slipped, and the crossings to ring.
fn judged(classic: Classic, rows: Str) -> (Int, Int, Int?, Text) {
  bake = bake_of(classic, rows)
  marking = bake.marking else panic("only a patterned pie is judged")
  rings = marking.mistakes.map(at => bake.lattice.crossing_label(at)).join(" ")
  slipped = marking.reading.slip.map(slip => slip.row + 1)
  (bake.woven_count() - marking.marks_lost(), bake.stars(), slipped, rings)
}

test "a slip costs two marks, and a wrong crossing one more" {
  expect judged(:cherry, "o.o.o. .o.o.o .o.o.o o.o.o.") == (22, 2, some(5), "")
  expect judged(:cherry, "o...o. .o.o.o .o.o.o o.o.o.") == (21, 1, some(5), "C3")
}

test "a lattice that slips and comes apart is marked, but wins nothing" {
  expect judged(:cherry, "o.o.o. .o.o.o .o.o.o oooooo") == (19, 0, some(5), "B6 D6 F6")
  expect bake_of(:cherry, "o.o.o. .o.o.o .o.o.o oooooo").dropped.keys() == [:row(5)]
}

test "shifting all of the player's strips isn't a slip" {
  expect judged(:cherry, ".o.o.o o.o.o. .o.o.o o.o.o.") == (24, 3, none, "")
}

test "a slip is only found if it saves a mark" {
  expect judged(:cherry, "o.o.o. .o.o.o o.o.o. o.o..o") == (20, 1, none, "A6 B6 C6 D6")
  expect judged(:cherry, "o.o.o. .o.o.o o.o.o. o.o.oo") == (21, 1, some(6), "F6")
}

test "a pattern that goes out of step twice is forgiven once" {
  rows = "o.o.o.o.o .o.o.o.o. .o.o.o.o. o.o.o.o.o .o.o.o.o. .o.o.o.o. o.o.o.o.o"
  rings = "A8 B8 C8 D8 E8 F8 G8 H8 I8 A9 B9 C9 D9 E9 F9 G9 H9 I9"
  expect judged(:pumpkin, rows) == (43, 0, some(5), rings)
}

test "a jump of two uprights is only half forgiven" {
  expect judged(:apple, "o..oo..o oo..oo.. .oo..oo. oo..oo.. .oo..oo.")
    == (30, 1, some(7), "B7 D7 F7 H7 A8 C8 E8 G8")
}

test "a diamond can be shifted and slip too" {
  rows = "..ooo..oo.. .oo.oo..oo. ..ooo..oo.. oo..o..oo.. .oo...oo..o ..oo.oo..oo o..ooo..oo."
  expect judged(:blackberry, rows) == (75, 2, some(8), "")
  expect bake_of(:blackberry, rows).marking?.reading.shift == -2
}

test "a diamond's center can't slip onto an outer upright" {
  (marks, stars, slipped, _) = judged(:blueberry, "..oo..ooo o..oo..o. .oo..oo.. ..oo..oo.")
  expect (marks, stars, slipped) == (27, 1, none)
}

test "on every pie, a slip to either side at any strip but the player's first costs two marks" {
  for recipe in classics {
    if recipe.pattern() is none { continue }
    for from in recipe.given_rows() + 1..recipe.width() {
      for step in [-1, 1] {
        var lattice = recipe.loom(false).lattice
        for row in recipe.given_rows()..recipe.width() {
          lattice.passes.extend(slid_row(recipe, row, if row < from { 0 } else { step }))
        }

        marking = marking_of(recipe, lattice) else panic("it has a pattern")
        expect (recipe, step, marking.reading.slip?.row, marking.marks_lost())
          == (recipe, step, some(from), 2)
      }
    }
  }
}
