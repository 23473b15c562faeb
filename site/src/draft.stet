// The lattice that's on the board, and the changes that led to it.
import extra/undo

import ./lattice { BoardSize, Drawing, Strip }
import ./lifting
import ./mending
import ./pattern { Pattern }

pub type Draft {
  pub readonly lattice: Drawing,
  pub readonly mends: List<Size> = [],  // What Make it hold turned, if that was the latest change.
  history: undo.History<Drawing>,
}

pub fn checker(size: BoardSize) -> Drawing {
  claim result.width == size and result.passes[0] == :over

  Pattern.checker.woven(size, size)
}

pub fn Draft.new(take lattice: Drawing) -> Draft {
  claim result.lattice == old lattice

  // Undo goes all the way back, however long that is.
  Draft { lattice, history: undo.History<Drawing>.new(max_steps: 1 << 56) }
}

pub fn Draft.dropped(self) -> Set<Strip> { lifting.dropped_strips(@lattice) }

fn Draft.change_to(edit self, take lattice: Drawing) {
  @history.record(replace(edit @lattice, lattice))
  @mends.clear()
}

pub fn Draft.turn(edit self, at: Size) {
  require at < @lattice.passes.size
  claim @lattice == (old @lattice).turned_at(at)

  @change_to(@lattice.turned_at(at))
}

pub fn Draft.resize(edit self, size: BoardSize) {
  claim @lattice == if size == old @lattice.width { old @lattice } else { checker(size) }

  if size != @lattice.width { @change_to(checker(size)) }
}

pub fn Draft.make_it_hold(edit self) {
  mended = mending.mended(@lattice)
  mends = mending.turns_between(@lattice, mended)
  if mends.is_empty() { return }
  @change_to(Drawing(mended))
  @mends = mends
}

pub fn Draft.can_undo(self) -> Bool { @history.can_undo() }

pub fn Draft.undo(edit self) {
  if @history.undo(edit @lattice) { @mends.clear() }
}
