// How a finished lattice turns out.
import ./judge { Marking }
import ./lattice { Lattice, Strip }
import ./lifting
import ./pattern { Pattern }
import ./recipe { Recipe }

pub type Stars = Int where 0 <= it <= 3

// No other file can make or change a Bake, so these claims hold of every one that the page shows.
pub type Bake {
  pub readonly recipe: Recipe,
  pub readonly lattice: Lattice,
  pub readonly kept: Set<Strip>,
  pub readonly dropped: Set<Strip>,
  pub readonly marking: Marking?,  // A freestyle pie isn't marked.
}
  claim lifting.reaches_the_pie(@lattice, @kept)
  claim every strip: Strip {
    @dropped.has(strip) == (@lattice.strips().has(strip) and not @kept.has(strip))
  }
  claim @dropped == lifting.dropped_strips(@lattice)
  claim is_marked_fairly(@recipe, @lattice, @marking)

// Every crossing after the rows that the page wove is judged, against the recipe's own pattern.
spec fn is_marked_fairly(recipe: Recipe, lattice: Lattice, marking: Marking?) -> Bool {
  pattern = recipe.pattern() else return marking is none
  marking is some(marks) and judge.is_fair(marks, pattern, lattice, recipe.given_crossings())
}

// How the player's rows compare with the recipe's pattern so far.
pub fn marking_of(recipe: Recipe, lattice: Lattice) -> Marking? {
  claim is_marked_fairly(recipe, lattice, result)

  judge.mark(try recipe.pattern(), lattice, recipe.given_crossings())
}

pub fn Bake.new(recipe: Recipe, lattice: Lattice) -> Bake {
  // The oven corrects nothing, so every mistake is still there.
  claim result.lattice == lattice and result.recipe == recipe
  claim result.holds() == lifting.holds_together(lattice, lattice.strips())
  claim terminates
  claim never panics except ["deep recursion"]

  kept = lifting.kept_strips(lattice)
  dropped = lifting.dropped_strips(lattice)
  Bake { recipe, lattice, kept, dropped, marking: marking_of(recipe, lattice) }
}

pub fn Bake.holds(self) -> Bool { @dropped.is_empty() }

pub fn Bake.has_faults(self) -> Bool {
  // A pattern that misses three stars always has something to show for it, if only a slip.
  claim if @marking is not none { result == (@stars() < 3) }

  not @holds() or (@marking is some(marking) and marking.marks_lost() > 0)
}

// The number of crossings that the player made.
pub fn Bake.woven_count(self) -> Int {
  claim result == @recipe.width() * @recipe.width() - @recipe.given_crossings()

  (@recipe.width() - @recipe.given_rows()) * @recipe.width()
}

pub fn Bake.stars(self) -> Stars {
  // A lattice that falls apart wins nothing, and only a flawless one wins everything.
  claim if result > 0 { @holds() }
  claim (result == 3)
    == (@holds()
      and @marking is some(marking)
      and marking.mistakes.is_empty()
      and marking.reading.slip is none)

  // Otherwise two stars take nine marks in ten, and one star takes three in four.
  claim if @marking is none { result == 0 }
  claim if @holds() and @marking is some(marking) {
    marks = @woven_count() - marking.marks_lost()
    (result >= 2) == (marks * 10 >= @woven_count() * 9)
      and (result >= 1) == (marks * 4 >= @woven_count() * 3)
  }

  marking = @marking else return 0
  if @holds() { stars_for(marking.marks_lost(), @woven_count()) } else { 0 }
}

fn stars_for(marks_lost: Int, crossings: Int) -> Stars {
  if marks_lost == 0 { return 3 }
  if marks_lost * 10 <= crossings { return 2 }
  if marks_lost * 4 <= crossings { 1 } else { 0 }
}

// A player who weaves the pattern anywhere along the pie wins everything, if it holds. Nobody else
// does, even if only their very first crossing is out of place.
pub proof fn three_stars_are_for_the_pattern_at_any_shift(bake: Bake, pattern: Pattern) {
  require bake.recipe.pattern() == some(pattern) and bake.holds()

  spec given = bake.recipe.given_crossings()
  claim (bake.stars() == 3)
    == any shift: Int { judge.is_flawless(pattern, bake.lattice, given, shift) }
}
