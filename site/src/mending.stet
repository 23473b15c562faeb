// Makes a lattice hold, by turning as few of its crossings as will do.
//
// A strip is unwoven if it's on top all the way along, or underneath all the way. Each unwoven row
// needs a turn of its own, and so does each unwoven upright, though a row and an upright can share
// one. Those turns can always be placed so that they lock in everything else too. So the number of
// turns is known without a search, and they can be chosen one at a time.
import ./lattice { Lattice, Strip }
import ./lifting

// A single crossing can never hold.
pub type Mendable = Lattice where it.is_whole() and it.width >= 2

fn is_row_unwoven(lattice: Lattice, row: Int) -> Bool {
  for column in 1..lattice.width {
    if lattice.pass_at(row, column) != lattice.pass_at(row, 0) { return false }
  }

  true
}

fn is_upright_unwoven(lattice: Lattice, column: Int) -> Bool {
  for row in 1..lattice.width {
    if lattice.pass_at(row, column) != lattice.pass_at(0, column) { return false }
  }

  true
}

fn turns_needed(lattice: Mendable) -> Int {
  var rows = 0, uprights = 0
  for position in 0..lattice.width {
    if is_row_unwoven(lattice, position) { rows += 1 }
    if is_upright_unwoven(lattice, position) { uprights += 1 }
  }

  if rows > 0 or uprights > 0 { return max(rows, uprights) }
  if lifting.holds(lattice) { 0 } else { 1 }
}

// The lowest comes first: the furthest from the middle, and then the first to be woven.
fn rank(lattice: Lattice, at: Size) -> (Int, Int) {
  across = 2 * lattice.column_of(at) - (lattice.width - 1)
  down = 2 * lattice.row_of(at) - (lattice.width - 1)
  (-(across * across + down * down), at)
}

// The best-ranked crossing whose turning leaves one turn fewer to make.
fn best_turn(lattice: Mendable) -> Size? {
  needed = turns_needed(lattice)
  if needed == 0 { return none }
  ranked = List.filled_by(lattice.passes.size, at => at).sorted_by(at => rank(lattice, at))
  ranked.first_where(at => turns_needed(lattice.turned_at(at)) < needed)
}

pub fn mended(lattice: Mendable) -> Mendable {
  at = best_turn(lattice) else return lattice
  mended(lattice.turned_at(at))
}

// The crossings at which two lattices differ, in weaving order.
pub fn turns_between(before: Lattice, after: Lattice) -> List<Size> {
  require before.passes.size == after.passes.size
  claim every at: Size {
    result.has(at) == (at < before.passes.size and before.passes[at] != after.passes[at])
  }

  var turns = List<Size>()
  for at, pass in before.passes {
    if pass != after.passes[at] { turns.push(at) }
  }

  turns
}
