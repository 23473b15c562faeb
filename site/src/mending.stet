// Makes a lattice hold, by turning as few of its crossings as will do.
//
// A strip is unwoven if it's on top all the way along, or underneath all the way. Each unwoven row
// needs a turn of its own, and so does each unwoven upright, though a row and an upright can share
// one. Those turns can always be placed so that they lock in everything else too. So the number of
// turns is known without a search, and they can be chosen one at a time.
import ./lattice { Lattice, Strip }
import ./lifting
import ./mirror

part proofs/mending

// A single crossing can never hold.
pub type Mendable = Lattice where it.is_whole() and it.width >= 2

spec fn holds(lattice: Lattice) -> Bool { lifting.holds_together(lattice, lattice.strips()) }

spec fn differ_at(one: Lattice, other: Lattice, at: Int) -> Bool {
  0 <= at < min(one.passes.size, other.passes.size) and one.passes[at] != other.passes[at]
}

// The number of turns that make one lattice into the other.
spec fn distance(one: Lattice, other: Lattice) -> Int {
  range_list(0, one.passes.size).count(at => differ_at(one, other, at))
}

// The square of a crossing's straight distance from the middle, in half strips.
spec fn remoteness(width: Int, at: Int) -> Int {
  opaque

  require width > 0

  (across, down) = (2 * (at % width) + 1 - width, 2 * (at / width) + 1 - width)
  across * across + down * down
}

spec fn ranks_before(width: Int, one: Int, other: Int) -> Bool {
  require width > 0

  remoteness(width, one) > remoteness(width, other)
    or (remoteness(width, one) == remoteness(width, other) and one < other)
}

// Of the crossings that just one of the two turns, the best-ranked is one that `ours` turns.
spec fn wins_tie(lattice: Lattice, ours: Lattice, other: Lattice) -> Bool {
  every theirs in 0..lattice.passes.size {
    if differ_at(lattice, other, theirs) and not differ_at(lattice, ours, theirs) {
      any at in 0..lattice.passes.size {
        differ_at(lattice, ours, at)
          and not differ_at(lattice, other, at)
          and ranks_before(lattice.width, at, theirs)
      }
    }
  }
}

// `ours` holds, and no other lattice that holds is fewer turns away, or should have won a tie.
pub spec fn is_best_mend(lattice: Lattice, ours: Lattice) -> Bool {
  ours.width == lattice.width and ours.is_whole() and holds(ours) and every other: Mendable {
    if other.width == lattice.width and holds(other) {
      distance(lattice, ours) < distance(lattice, other)
        or (distance(lattice, ours) == distance(lattice, other) and wins_tie(lattice, ours, other))
    }
  }
}

// `ours` holds, and no lattice that holds is fewer turns away, whether it's mirrored or not.
pub spec fn is_smallest_mend(lattice: Lattice, ours: Lattice) -> Bool {
  ours.width == lattice.width and ours.is_whole() and holds(ours) and every other: Mendable {
    if other.width == lattice.width and holds(other) {
      distance(lattice, ours) <= distance(lattice, other)
    }
  }
}

pub fn mended(lattice: Mendable) -> Mendable {
  claim is_best_mend(lattice, result)
  claim distance(lattice, result) == needed(lattice)
  claim terminates
  claim never panics except ["deep recursion"]
  decreases needed(lattice)

  at = best_turn(lattice) else {
    proof leaving_alone_is_best(lattice)
    return lattice
  }

  rest = mended(lattice.turned_at(at))
  proof best_turn_is_best(lattice, at, rest)
  rest
}

// The best-ranked crossing whose turning leaves one turn fewer to make.
fn best_turn(lattice: Mendable) -> Size? {
  claim (result is none) == holds(lattice)
  claim if result is some(at) { is_best_turn(lattice, at) }

  count = turns_needed(lattice)
  if count == 0 { return none }
  proof some_turn_helps(lattice)
  ranked = in_rank_order(lattice)
  prove every at in 0..lattice.passes.size { ranked.has(at) }
  for i, at in ranked {
    invariant every tried in ranked[..i] { not helps(lattice, tried) }

    if turns_needed(lattice.turned_at(at)) < count {
      prove helps(lattice, at)
      prove every j in i + 1..ranked.size {
        ranked[j] == at or ranks_before(lattice.width, at, ranked[j])
      }

      return at
    }
  }

  none
}

// Mends a mirrored lattice by turning twins together, if that takes no more turns than `mended`.
pub fn mended_in_mirror(lattice: Mendable) -> Mendable? {
  proved require mirror.is_mirrored(lattice)
  claim if result is some(ours) { mirror.is_mirrored(ours) and is_smallest_mend(lattice, ours) }
  claim if result is some(ours) { distance(lattice, ours) == needed(lattice) }
  claim terminates
  claim never panics except ["deep recursion"]
  decreases needed(lattice)

  count = turns_needed(lattice)
  if count == 0 { return lattice }
  for at in in_rank_order(lattice) {
    turned = mirror.turned_with_twin(lattice, at)
    left = count - if mirror.twin(lattice, at) == at { 1 } else { 2 }

    // Two twins share a row, so each pair of unwoven uprights spends a turn that weaves no new row.
    // There must still be a turn for each unwoven row after that, or this is a dead end.
    unwoven = count_unwoven(turned)
    if unwoven.rows <= left - unwoven.uprights / 2 and turns_needed(turned) == left {
      rest = try mended_in_mirror(turned)
      proof twins_lead_to_smallest(lattice, at, rest)
      return rest
    }
  }

  none
}

fn in_rank_order(lattice: Mendable) -> List<Int> {
  List.filled_by(lattice.passes.size, at => at).sorted_by(at => rank(lattice, at))
}

// The lowest comes first: the furthest from the middle, and then the first to be woven.
fn rank(lattice: Mendable, at: Size) -> (Int, Int) {
  require at < lattice.passes.size
  claim result == (-remoteness(lattice.width, at), at)

  across = 2 * lattice.column_of(at) - (lattice.width - 1)
  down = 2 * lattice.row_of(at) - (lattice.width - 1)
  (-(across * across + down * down), at)
}

fn turns_needed(lattice: Mendable) -> Int {
  claim result == needed(lattice)

  unwoven = count_unwoven(lattice)
  most = max(unwoven.rows, unwoven.uprights)
  proof holding_leaves_none_unwoven(lattice)
  if most > 0 { return most }
  if lifting.holds(lattice) { 0 } else { 1 }
}

// How many strips are unwoven, each way.
data Unwoven { rows: Int, uprights: Int }

fn count_unwoven(lattice: Mendable) -> Unwoven {
  claim result.rows == unwoven_among(lattice, true)
  claim result.uprights == unwoven_among(lattice, false)

  strips = lattice.strips()
  var rows = 0, uprights = 0
  for position in 0..lattice.width {
    if not is_woven(lattice, :row(position), strips) { rows += 1 }
    if not is_woven(lattice, :upright(position), strips) { uprights += 1 }
  }

  Unwoven { rows, uprights }
}

fn is_woven(lattice: Lattice, strip: Strip, strips: Set<Strip>) -> Bool {
  proved require every other: Strip { strips.has(other) == is_in(lattice, other) }
  claim result == not is_unwoven(lattice, strip)

  strips.any(other => lattice.lies_on(strip, other))
    and strips.any(other => lattice.lies_on(other, strip))
}

// The crossings at which two lattices differ, in weaving order.
pub fn turns_between(before: Lattice, after: Lattice) -> List<Size> {
  require before.passes.size == after.passes.size
  claim every at: Size {
    result.has(at) == (at < before.passes.size and before.passes[at] != after.passes[at])
  }

  var turns = List<Size>()
  for at, pass in before.passes {
    if pass != after.passes[at] { turns.push(at) }
  }

  turns
}
