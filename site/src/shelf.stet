// The most stars that each pie has won, which the browser remembers.
import json { Json }

import ./bake { Stars }
import ./recipe { Classic }

pub type Shelf { best: Map<Text, Stars> = Map() }
pub Shelf is Json

pub fn Shelf.new() -> Shelf { Shelf {} }

pub fn Shelf.stars(self, classic: Classic) -> Stars { @best.get(classic.name) else 0 }

pub fn Shelf.record(edit self, classic: Classic, stars: Stars) {
  claim @stars(classic) == max(stars, old @stars(classic))

  // No other pie wins a star by it, or loses one.
  claim every other: Classic { other == classic or @stars(other) == old @stars(other) }

  @best[classic.name] = max(stars, @stars(classic))
}
