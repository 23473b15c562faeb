// The baker's own designs, which the browser remembers.
import json { Json }
import unicode

import ./bake { Bake, Stars }
import ./lattice { Drawing }
import ./naming
import ./pattern { Pattern }
import ./recipe { Classic, Recipe }

const most_designs = 12
const longest_name = 24

// A design keeps its id when it's renamed or changed, and no other design ever has it.
pub type DesignId = Text

pub data Design { name: Text, lattice: Drawing, stars: Stars = 0 }
pub Design is Json

// The oldest comes first. No other file can change a design that's in here.
pub type Notebook { pub readonly designs: Map<DesignId, Design> = Map() }
  claim @designs.size <= 12

pub Notebook is Json

pub table Refusal | reason: Str {
  no_name         | "Give it a name first."
  long_name       | "A name can have 24 characters at most."
  taken_name      | "Another pie already has that name."
  full            | "There's room for twelve designs, so one has to be deleted first."
}

pub fn Notebook.new() -> Notebook { Notebook {} }

pub fn Notebook.recipe(self, id: DesignId) -> Recipe? { Recipe.own(id, try @designs.get(id)) }

fn Notebook.is_taken(self, name: Str, id: DesignId) -> Bool {
  key = naming.key(name)
  Classic.all.any(classic => naming.key(classic.title) == key)
    or @designs.any((other, design) => other != id and naming.key(design.name) == key)
}

spec fn only_changes(id: DesignId, before: Notebook, after: Notebook) -> Bool {
  every other: DesignId {
    other == id or after.designs.get(other) == before.designs.get(other)
  }
}

spec fn is_good_name(notebook: Notebook, id: DesignId, name: Str) -> Bool {
  key = naming.key(name)
  key.size > 0
    and unicode.grapheme_count(name) <= 24
    and (every classic in Classic.all { naming.key(classic.title) != key })
    and every other, design in notebook.designs { other == id or naming.key(design.name) != key }
}

// Adds a design, or replaces the one that has this id.
pub fn Notebook.save(edit self, id: DesignId, typed: Str, lattice: Drawing) {
  spec before = (old @designs).get(id)
  spec has_room = before is not none or old @designs.size < 12
  claim succeeds == (has_room and is_good_name(old self, id, naming.tidied(typed)))
  claim if fails { identical(self, old self) } else { only_changes(id, old self, self) }
  claim if succeeds {
    @designs.get(id) is some(saved)
      and saved.name == naming.tidied(typed)
      and saved.lattice == lattice
  }

  // Stars stay if the crossings are the same, whatever the name, and otherwise there are none.
  claim if succeeds and @designs.get(id) is some(saved) {
    saved.stars == if before is some(kept) and kept.lattice == lattice { kept.stars } else { 0 }
  }

  name = naming.tidied(typed)
  if not @designs.has(id) and @designs.size >= most_designs { fail Refusal.full }
  if naming.is_blank(name) { fail Refusal.no_name }
  if unicode.grapheme_count(name) > longest_name { fail Refusal.long_name }
  if @is_taken(name, id) { fail Refusal.taken_name }

  stars = if @designs.get(id) is some(kept) and kept.lattice == lattice { kept.stars } else { 0 }
  @designs[id] = Design { name, lattice, stars }
}

pub fn Notebook.delete(edit self, id: DesignId) {
  claim not @designs.has(id) and only_changes(id, old self, self)

  @designs.retain((other, _) => other != id)
}

// Returns whether the design that this bake was woven from is still here, with those crossings.
pub fn Notebook.record(edit self, bake: Bake) -> Bool {
  claim result
    == (bake.recipe is :own(id, woven)
      and @designs.get(id) is some(kept)
      and kept.lattice == woven.lattice)

  claim every id: DesignId { @designs.has(id) == old @designs.has(id) }

  // A design gets stars only from a bake that was judged against the crossings that it has now. It
  // never loses any, and nothing else about it or any other design changes.
  claim every id, before in old @designs {
    is_won = bake.recipe is :own(woven_id, _)
      and woven_id == id
      and bake.recipe.pattern() == some(Pattern.drawn(before.lattice))
    stars = if is_won { max(before.stars, bake.stars()) } else { before.stars }
    @designs.get(id) == Design { ..before, stars }
  }

  :own(id, woven) = bake.recipe else return false
  edit kept = @designs.get(id) else return false
  if kept.lattice != woven.lattice { return false }
  kept.stars = max(kept.stars, bake.stars())
  true
}
