// The lattice that's on the board, and the changes that led to it.
import extra/undo

import ./bake { Bake }
import ./lattice { BoardSize, Drawing, Strip }
import ./lifting
import ./mending
import ./pattern { Pattern }

pub type Draft {
  pub readonly lattice: Drawing,
  pub readonly mends: List<Size> = [],  // What Make it hold turned, if that was the latest change.
  history: undo.History<Drawing>,
}

pub fn checker(size: BoardSize) -> Drawing {
  claim result.width == size and result.passes[0] == :over

  Pattern.checker.woven(size, size)
}

pub fn Draft.new(take lattice: Drawing) -> Draft {
  claim result.lattice == old lattice

  // Undo goes all the way back, however long that is.
  Draft { lattice, history: undo.History<Drawing>.new(max_steps: 1 << 56) }
}

pub fn Draft.dropped(self) -> Set<Strip> {
  // These are the very strips that drop when this lattice is baked, on whichever pie.
  claim every bake: Bake {
    if bake.lattice == @lattice { bake.dropped == result }
  }

  claim result.is_empty() == lifting.holds_together(@lattice, @lattice.strips())

  lifting.dropped_strips(@lattice)
}

fn Draft.change_to(edit self, take lattice: Drawing) {
  @history.record(replace(edit @lattice, lattice))
  @mends.clear()
}

pub fn Draft.turn(edit self, at: Size) {
  require at < @lattice.passes.size
  claim @lattice == (old @lattice).turned_at(at) and @mends.is_empty()

  @change_to(@lattice.turned_at(at))
}

pub fn Draft.resize(edit self, size: BoardSize) {
  claim @lattice == if size == old @lattice.width { old @lattice } else { checker(size) }

  if size != @lattice.width { @change_to(checker(size)) }
}

pub fn Draft.make_it_hold(edit self) {
  spec before = old @lattice
  claim mending.is_best_mend(before, @lattice)

  // The crossings that are named and ringed are just those that it turned.
  claim if @lattice != before {
    every at in 0..before.passes.size {
      @mends.has(Size(at)) == (@lattice.passes[at] != before.passes[at])
    }
  }

  mended = mending.mended(@lattice)
  mends = mending.turns_between(@lattice, mended)
  if mends.is_empty() { return }
  @change_to(Drawing(mended))
  @mends = mends
}

pub fn Draft.can_undo(self) -> Bool { @history.can_undo() }

pub fn Draft.undo(edit self) {
  if @history.undo(edit @lattice) { @mends.clear() }
}
