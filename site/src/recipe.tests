import ./charts { chart_of, drawing_of, finished }
import ./draft { checker }

const own_heart = Recipe.own("id", Design { name: "Heart", lattice: drawing_of(charts.heart) })

test "a design is woven over peaches, from its first two strips, and leads on to no other pie" {
  expect chart_of(own_heart.loom(false).lattice) == "o...... .oo.oo."
  expect chart_of(own_heart.goal()) == charts.heart
  expect own_heart.fruit() == :peach and own_heart.next() is none
}

test "a design starts at Cherry's beat, and each later strip is 40 ms quicker" {
  largest = Recipe.own("id", Design { name: "Large", lattice: checker(11) })
  expect largest.beats(false) == [760, 720, 680, 640, 600, 560, 520, 480, 440]
  expect own_heart.beats(true) == [1140, 1080, 1020, 960, 900]
}

// The marks that are lost, the stars, and the strips that drop.
fn outcome(rows: Str) -> (Int?, Int, List<Text>) {
  bake = finished(own_heart, rows)
  dropped = bake.dropped.map(strip => strip.label()).sorted()
  (bake.marking.map(marking => marking.marks_lost()), bake.stars(), dropped)
}

test "a design wins stars at any shift, loses two marks for a slip, and has to hold" {
  expect outcome("oo.oooo oo.oooo o..oooo ....ooo .....o.") == (some(0), 3, [])
  expect outcome(".oooooo .oooooo ..ooooo ...ooo. ....o..") == (some(2), 2, [])
  expect outcome("oooooo. oooooo. ooooo.. .ooo... ..o....") == (some(0), 0, ["3", "4", "G"])
}
