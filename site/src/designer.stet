// The state of the board, and all that a baker can do there.
import page
import widgets/dialog

import ./designs { NotStored }
import ./draft { Draft, checker }
import ./game
import ./lattice { BoardSize, Drawing }
import ./naming
import ./notebook { Design, DesignId, Refusal }
import ./recipe { Recipe }

const opening = checker(7)

var id: DesignId = ""

pub var draft = Draft(opening)
pub var name = ""
pub var problem: Text? = none  // Why the latest save didn't happen.

pub live lattice = @draft.sketch.lattice
pub live is_mirrored = @draft.sketch.is_mirrored
pub live dropped = @draft.dropped()
pub live mend = if @draft.origin is :mended(mend) { some(mend) } else { none }

live title = naming.tidied(@name)

// What's on the board, saved or not, for its kitchen card.
pub live recipe = Recipe.own(@id, Design {
  name: if naming.is_blank(@name) { "Your design" } else { @title },
  lattice: @lattice,
})

// Whether the notebook has just what's on the board. An older design's name may not be tidy.
pub live is_saved = designs.notebook.designs.get(@id) is some(kept)
  and kept.lattice == @lattice
  and (kept.name == @title or kept.name == @name)

// Design your own would give this very board again. That's so of a woven 7 × 7 checker too.
live is_like_new =
  not designs.notebook.designs.has(@id) and @lattice == opening and naming.is_blank(@name)

live has_work_to_lose = not (@is_saved or @is_like_new)

pub fn open_new(lattice: Drawing = opening) { open(page.uuid(), Design { name: "", lattice }) }

pub fn open(id: DesignId, design: Design) {
  @id = id
  @draft = Draft(design.lattice)
  @name = design.name
  @problem = none
  game.go_to_board()
}

pub fn turn(at: Size) { @draft.turn(at) }

pub fn resize(size: BoardSize) { @draft.resize(size) }

pub fn switch_mirror() { @draft.switch_mirror() }

pub fn make_it_hold() { @draft.make_it_hold() }

pub fn undo() { @draft.undo() }

pub fn rename(name: Str) {
  @name = name
  @problem = none
}

pub fn save() {
  @problem = none
  designs.save(@id, @name, @lattice) catch e {
    @problem = match e {
      Refusal(refusal) => refusal.reason
      NotStored(_) => "The browser wouldn't store it. Its storage may be full, or turned off."
    }
  }
}

pub action leave() {
  skip if running

  if @has_work_to_lose {
    is_sure = await dialog.confirm(
      "Discard your unsaved changes?",
      accept: "Discard",
      decline: "Keep designing",
      is_destructive: true,
    )

    if not is_sure { return }
  }

  // The menu opens at this design, if it has been saved.
  game.choose(designs.notebook.recipe(@id) else game.recipe)
}
