import ./charts { bake_of, lattice_of }
import ./pattern { Pattern }

fn shifted_diamond(shift: Int) -> Bake {
  Bake(:classic(:blueberry), Pattern.diamond.woven(9, 9, shift: shift))
}

test "a shift is told by its side and its distance" {
  expect about_shift(shifted_diamond(0)) is none
  expect about_shift(shifted_diamond(2))
    == "Your pattern sits 2 strips to the right of its start, and it's judged from there."
  expect about_shift(shifted_diamond(-1))
    == "Your pattern sits 1 strip to the left of its start, and it's judged from there."
}

test "a diagonal that's three strips to the right is one to the left" {
  expect about_shift(Bake(:classic(:apple), Pattern.diagonal.woven(8, 8, shift: 3)))
    == "Your pattern sits 1 strip to the left of its start, and it's judged from there."
}

test "a slip is told by the first strip that slipped" {
  expect about_slip(bake_of(:cherry, "o.o.o. .o.o.o o.o.o. o.o.oo"))
    == "Your pattern slipped sideways at strip 6, which costs two marks."
  expect about_slip(shifted_diamond(2)) is none
  expect about_slip(Bake(:classic(:peach), lattice_of("o. .o"))) is none
}

test "the shift that's told is that of the strips above a slip" {
  expect about_shift(bake_of(:cherry, "o.o.o. .o.o.o .o.o.o o.o.o.")) is none
  expect about_shift(bake_of(:cherry, ".o.o.o o.o.o. o.o.o. .o.o.o"))
    == "Your pattern sits 1 strip to the right of its start, and it's judged from there."
}

test "the strips that dropped are named in order" {
  expect about_lifting(Bake(:classic(:peach), lattice_of("o.ooo .oooo ..o.o ...o. ..o.o")))
    == "Strips 1, 2, A and B weren't woven into the rest, so they dropped away."
}

test "a lattice that loses everything is told so, without a list" {
  bake = Bake(:classic(:peach), lattice_of("ooo ooo ooo"))
  expect headline(bake) == "Well, it's a tart now"
  expect about_lifting(bake) == "No strips were locked together, so they all dropped away."
}

test "the headline follows the stars" {
  expect headline(bake_of(:cherry, "..o.o. .o.o.o o.o.o. .o.o.o")) == "Fit for the window"
  expect headline(bake_of(:cherry, "..o.o. oo.o.o ..o.o. .o.o.o")) == "Charmingly rustic"
  expect headline(bake_of(:cherry, "o.o.o. o.o.o. o.o.o. o.o.o.")) == "It'll taste the same"
  expect headline(Bake(:classic(:peach), lattice_of("o. .o"))) == "All your own work"
}
