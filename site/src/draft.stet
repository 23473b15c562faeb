// The lattice that's on the board, and the changes that led to it.
import extra/undo

import ./bake { Bake }
import ./lattice { BoardSize, Drawing, Strip }
import ./lifting
import ./mending
import ./mirror
import ./pattern { Pattern }

// The crossings and the Mirror switch, which Undo puts back together.
pub type Sketch { pub readonly lattice: Drawing, pub readonly is_mirrored: Bool }
  claim if @is_mirrored { mirror.is_mirrored(@lattice) }

// What Make it hold did: the crossings that it turned, and whether it had to switch Mirror off.
pub data Mend { turned: List<Size>, has_lost_mirror: Bool }

// How the board came to be as it is. Opening, turning, resizing and switching all count as drawing.
pub type Origin = drawn | mended(Mend) | undone

pub type Draft {
  pub readonly sketch: Sketch,
  pub readonly origin: Origin = :drawn,
  history: undo.History<Sketch>,
}
  claim @history.max_steps > 0

pub fn checker(size: BoardSize) -> Drawing {
  claim result.width == size and result.passes[0] == :over

  Pattern.checker.woven(size, size)
}

// With Mirror on, the lattice's left half is mirrored.
fn Sketch.new(take lattice: Drawing, is_mirrored: Bool) -> Sketch {
  Sketch { lattice: if is_mirrored { mirror.mirrored(lattice) } else { lattice }, is_mirrored }
}

pub fn Draft.new(take lattice: Drawing) -> Draft {
  claim result.sketch.lattice == old lattice and not result.sketch.is_mirrored

  // Undo goes all the way back, however long that is.
  Draft { sketch: Sketch(lattice, false), history: undo.History<Sketch>.new(max_steps: 1 << 56) }
}

pub fn Draft.dropped(self) -> Set<Strip> {
  // These are the very strips that drop when this lattice is baked, on whichever pie.
  claim every bake: Bake {
    if bake.lattice == @sketch.lattice { bake.dropped == result }
  }

  claim result.is_empty() == lifting.holds_together(@sketch.lattice, @sketch.lattice.strips())

  lifting.dropped_strips(@sketch.lattice)
}

// One Undo would leave the crossings and the switch as they are in `sketch`.
spec fn can_go_back(draft: Draft, sketch: Sketch) -> Bool {
  var undone = draft
  undone.undo()
  draft.can_undo() and undone.sketch == sketch
}

fn Draft.change_to(edit self, take sketch: Sketch, take origin: Origin = :drawn) {
  @history.record(replace(edit @sketch, sketch))
  @origin = origin
}

pub fn Draft.turn(edit self, at: Size) {
  require at < @sketch.lattice.passes.size

  spec before = old @sketch
  claim @sketch.is_mirrored == before.is_mirrored and @origin is :drawn
  claim can_go_back(self, before)
  claim if before.is_mirrored {
    @sketch.lattice == mirror.turned_with_twin(before.lattice, at)
  } else {
    @sketch.lattice == before.lattice.turned_at(at)
  }

  lattice = if @sketch.is_mirrored {
    mirror.turned_with_twin(@sketch.lattice, at)
  } else {
    @sketch.lattice.turned_at(at)
  }

  @change_to(Sketch { ..@sketch, lattice })
}

pub fn Draft.resize(edit self, size: BoardSize) {
  spec before = old @sketch
  spec fresh = if before.is_mirrored { mirror.mirrored(checker(size)) } else { checker(size) }
  claim @sketch.lattice == if size == before.lattice.width { before.lattice } else { fresh }
  claim @sketch.is_mirrored == before.is_mirrored
  claim @sketch == before or can_go_back(self, before)

  if size != @sketch.lattice.width { @change_to(Sketch(checker(size), @sketch.is_mirrored)) }
}

pub fn Draft.switch_mirror(edit self) {
  spec before = old @sketch
  claim @sketch.is_mirrored != before.is_mirrored and can_go_back(self, before)
  claim @sketch.lattice
    == if before.is_mirrored { before.lattice } else { mirror.mirrored(before.lattice) }

  @change_to(Sketch(@sketch.lattice, not @sketch.is_mirrored))
}

// The fewest turns matter more than the mirror, so Mirror goes off if twins would take more.
fn Sketch.mended(self) -> Sketch {
  lattice: mending.Mendable = copy @lattice
  if @is_mirrored and mending.mended_in_mirror(lattice) is some(mended) {
    return Sketch { lattice: Drawing(mended), is_mirrored: true }
  }

  Sketch { lattice: Drawing(mending.mended(lattice)), is_mirrored: false }
}

pub fn Draft.make_it_hold(edit self) {
  spec before = old @sketch.lattice
  claim mending.is_smallest_mend(before, @sketch.lattice)
  claim if not @sketch.is_mirrored { mending.is_best_mend(before, @sketch.lattice) }
  claim @sketch == old @sketch or can_go_back(self, old @sketch)

  // It never switches Mirror on, and never switches it off unannounced.
  claim if @sketch.is_mirrored != old @sketch.is_mirrored {
    @origin is :mended(mend) and mend.has_lost_mirror and not @sketch.is_mirrored
  }

  // The crossings that are named and ringed are just those that it turned.
  claim if @sketch.lattice != before {
    @origin is :mended(mend) and every at in 0..before.passes.size {
      mend.turned.has(Size(at)) == (@sketch.lattice.passes[at] != before.passes[at])
    }
  }

  mended = @sketch.mended()
  turned = mending.turns_between(@sketch.lattice, mended.lattice)
  if turned.is_empty() { return }
  has_lost_mirror = @sketch.is_mirrored and not mended.is_mirrored
  @change_to(mended, origin: :mended(Mend { turned, has_lost_mirror }))
}

pub fn Draft.can_undo(self) -> Bool { @history.can_undo() }

pub fn Draft.undo(edit self) {
  if @history.undo(edit @sketch) { @origin = :undone }
}
