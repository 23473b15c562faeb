// The notebook that the browser keeps.
import json
import storage

import ./bake { Bake }
import ./lattice { Drawing }
import ./notebook { DesignId, Notebook, Refusal }

pub data NotStored {}

// The design has been changed or deleted since its pie was begun.
pub data Outdated {}

const key = "over-and-under-pie-designs"

live saved = storage.slot(key, Notebook(), shows_notice: false)

pub live notebook = @saved.value

// A slot shows a change even if it couldn't be stored. That's taken back, so that the menu never
// lists what a reload would lose.
fn store<R: Owned>(make_change: pure fn(edit Notebook) -> R fails Refusal) -> R {
  if @saved.has_failed { catch_up() }
  (before, answer) = @saved.change(it => {
    unchanged = copy it
    (unchanged, make_change(edit it))
  })

  if not @saved.has_failed { return answer }
  @saved.change(it => it = copy before)
  fail NotStored {}
}

// After a failure, a slot neither hears other tabs nor saves over them. This starts it again from
// what they've stored, unless that's more than this build can read.
fn catch_up() {
  stored = Storage.get(:local, key) else return
  @saved.set(json.decode_saved<Notebook>(stored) catch _ { return })
}

pub fn save(id: DesignId, name: Str, lattice: Drawing) { store(it => it.save(id, name, lattice)) }

pub fn delete(id: DesignId) { store(it => it.delete(id)) }

// Gives a design the stars of its bake, or fails if they can't be kept.
pub fn record(bake: Bake) {
  is_recorded = store(it => it.record(bake))
  if not is_recorded { fail Outdated {} }
}
