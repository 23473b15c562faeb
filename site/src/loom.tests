import ./charts { chart_of, lattice_of }
import ./recipe { classics }

// Its crossings come at 1700, 2200 and 2700, and then at 4300, 4700 and 5100.
fn small_loom() -> Loom { Loom(lattice_of("o.o"), [500, 400]) }

test "a crossing is decided at its moment, and not a millisecond sooner or later" {
  var loom = small_loom()
  loom.advance(1699, false)
  expect chart_of(loom.lattice) == "o.o"
  loom.advance(1, true)
  loom.advance(499, true)
  loom.advance(1, false)
  expect chart_of(loom.lattice) == "o.o o."
}

test "a press between two crossings changes nothing" {
  var loom = small_loom()
  loom.advance(1800, false)
  loom.advance(300, true)
  loom.advance(600, false)
  expect chart_of(loom.lattice) == "o.o ..."
}

test "the weaving stops when the lattice is full" {
  var loom = small_loom()
  loom.advance(5099, true)
  expect not loom.is_finished()
  loom.advance(60_000, false)
  expect loom.is_finished() and loom.tip() is none
  expect chart_of(loom.lattice) == "o.o ooo oo."
}

test "the tip creeps up, and then moves one upright in each beat" {
  var loom = small_loom(), tips = List<Text>()
  for time in [0, 600, 600, 250, 250, 750, 250, 1200, 600] {
    loom.advance(u32(time), false)
    tips.push((loom.tip() else 99.0).to_fixed(1))
  }

  expect tips == ["-1.8", "-1.4", "-1.0", "-0.5", "0.0", "1.5", "-1.8", "-1.0", "0.5"]
}

test "the frame rate makes no difference" (spells: List<(u8, Bool)>) {
  var smooth = small_loom(), jerky = small_loom()
  for (frames, is_held) in spells {
    for _ in 0..frames { smooth.advance(16, is_held) }
    jerky.advance(u32(frames) * 16, is_held)
    expect smooth == jerky
  }
}

test "on every pie, the tip is at the upright just as each crossing is made" (is_practice: Bool) {
  for recipe in classics {
    var loom = recipe.loom(is_practice)
    for i, moment in copy loom.moments {
      loom.advance(u32(moment - 1 - loom.elapsed), false)
      distance = F64(i % recipe.width()) - (loom.tip() else 99.0)
      expect 0.0 < distance <= 0.005 and loom.woven_count() == i
    }
  }
}
