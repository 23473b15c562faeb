// The most stars that each pie has won, which the browser remembers.
import json { Json }

import ./bake { Stars }
import ./recipe { Recipe }

pub type Shelf { best: Map<Text, Stars> = Map() }
pub Shelf is Json

pub fn Shelf.new() -> Shelf { Shelf {} }

pub fn Shelf.stars(self, recipe: Recipe) -> Stars { @best.get(recipe.name) else 0 }

pub fn Shelf.record(edit self, recipe: Recipe, stars: Stars) {
  claim @stars(recipe) == max(stars, old @stars(recipe))

  // A bad bake never costs a star that was already won, for this pie or another.
  claim every other: Recipe { @stars(other) >= old @stars(other) }

  // Nor does a good one win a star for another pie.
  claim every other: Recipe { other == recipe or @stars(other) == old @stars(other) }

  @best[recipe.name] = max(stars, @stars(recipe))
}
