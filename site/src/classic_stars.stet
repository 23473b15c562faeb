// The shelf that the browser keeps.
import storage

import ./bake { Stars }
import ./recipe { Classic }
import ./shelf { Shelf }

live saved = storage.slot("over-and-under-pie", Shelf())

pub live shelf = @saved.value

// If the browser won't store them, the slot shows its own notice, and they last until a reload.
pub fn record(classic: Classic, stars: Stars) { @saved.change(it => it.record(classic, stars)) }
