// How a finished lattice turns out.
import ./judge { Marking }
import ./lattice { Lattice, Strip }
import ./lifting
import ./recipe { Recipe }

pub type Stars = Int where 0 <= it <= 3

pub data Bake {
  recipe: Recipe,
  lattice: Lattice,
  dropped: Set<Strip>,
  marking: Marking?,  // A freestyle pie isn't marked.
}

// How the player's rows compare with the recipe's pattern so far.
pub fn marking_of(recipe: Recipe, lattice: Lattice) -> Marking? {
  judge.mark(try recipe.pattern, lattice, recipe.given * recipe.width)
}

pub fn Bake.new(recipe: Recipe, lattice: Lattice) -> Bake {
  // The oven corrects nothing, so every mistake is still there.
  claim result.lattice == lattice and result.recipe == recipe
  claim result.holds() == lifting.holds_together(lattice, lattice.strips())

  dropped = lattice.strips().difference(lifting.kept_strips(lattice))
  Bake { recipe, lattice, dropped, marking: marking_of(recipe, lattice) }
}

pub fn Bake.holds(self) -> Bool { @dropped.is_empty() }

pub fn Bake.has_faults(self) -> Bool {
  not @holds() or (@marking is some(marking) and not marking.mistakes.is_empty())
}

// The number of crossings that the player made.
pub fn Bake.woven_count(self) -> Int { (@recipe.width - @recipe.given) * @recipe.width }

pub fn Bake.stars(self) -> Stars {
  // A lattice that falls apart wins nothing, and only a flawless one wins everything.
  claim if result > 0 { @holds() }
  claim (result == 3) == (@holds() and @marking is some(marking) and marking.mistakes.is_empty())

  marking = @marking else return 0
  if @holds() { stars_for(marking.mistakes.size, @woven_count()) } else { 0 }
}

// Two stars take nine crossings in ten, and one star takes three in four.
fn stars_for(mistakes: Size, crossings: Int) -> Stars {
  if mistakes == 0 { return 3 }
  if mistakes * 10 <= crossings { return 2 }
  if mistakes * 4 <= crossings { 1 } else { 0 }
}
