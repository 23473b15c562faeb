// What happens to a lattice when it's lifted. Only the crossings decide that: a group of strips can
// lift free if none of the other strips lies on top of it.
import ./lattice { Lattice, Strip }

spec fn is_within(group: Set<Strip>, strips: Set<Strip>) -> Bool {
  every strip in group { strips.has(strip) }
}

pub proof fn part_is_smaller(part: Set<Strip>, whole: Set<Strip>) {
  require is_within(part, whole) and not is_within(whole, part)
  claim part.size < whole.size

  pigeonhole(part.keys(), strip => strip, whole.keys())
}

// Among these strips, whatever lies on a member of the group is in the group too.
spec fn is_uncovered(lattice: Lattice, group: Set<Strip>, strips: Set<Strip>) -> Bool {
  every lower in strips {
    every upper in strips {
      if group.has(lower) and lattice.lies_on(upper, lower) { group.has(upper) }
    }
  }
}

// The group has some of the strips but not all, and none of the others holds it down.
pub spec fn can_lift_free(lattice: Lattice, group: Set<Strip>, strips: Set<Strip>) -> Bool {
  (any strip in strips { group.has(strip) })
    and not is_within(strips, group)
    and is_uncovered(lattice, group, strips)
}

pub spec fn holds_together(lattice: Lattice, strips: Set<Strip>) -> Bool {
  every group: Set<Strip> { not can_lift_free(lattice, group, strips) }
}

// The strips that have to come along if `first` is picked up: those that lie on it, those that lie
// on them, and so on.
fn lifted_with(lattice: Lattice, first: Strip, strips: Set<Strip>) -> Set<Strip> {
  proved require strips.has(first)
  claim result.has(first) and is_within(result, strips) and is_uncovered(lattice, result, strips)
  claim every group: Set<Strip> {
    if group.has(first) and is_uncovered(lattice, group, strips) { is_within(result, group) }
  }

  var lifted = Set.of([first])
  loop {
    decreases strips.size - lifted.size

    next = strips.keys().first_where(upper => {
      not lifted.has(upper) and lifted.any(lower => lattice.lies_on(upper, lower))
    }) else return lifted

    proof part_is_smaller(lifted, strips)
    lifted.add(next)
  }
}

// Finds a group that can lift free of the rest, if there is one.
fn free_group(lattice: Lattice, strips: Set<Strip>) -> Set<Strip>? {
  claim if result is some(group) {
    is_within(group, strips) and can_lift_free(lattice, group, strips)
  }

  claim if result is none { holds_together(lattice, strips) }

  for strip in strips {
    invariant every group: Set<Strip> {
      every tried in strips {
        if can_lift_free(lattice, group, strips) and group.has(tried) { _rest.has(tried) }
      }
    }

    group = lifted_with(lattice, strip, strips)
    if not group.has_all(strips) { return group }
  }

  none
}

pub fn holds(lattice: Lattice) -> Bool {
  claim result == holds_together(lattice, lattice.strips())

  free_group(lattice, lattice.strips()) is none
}

// Peels the strips apart until each piece holds together, and returns the largest piece. Of two
// that are the same size, it keeps the upper one.
fn largest_piece(lattice: Lattice, strips: Set<Strip>) -> Set<Strip> {
  claim is_within(result, strips) and holds_together(lattice, result)
  claim if holds_together(lattice, strips) { is_within(strips, result) }
  claim every piece: Set<Strip> {
    if is_within(piece, strips) and holds_together(lattice, piece) { piece.size <= result.size }
  }

  claim is_largest(lattice, result, strips)
  decreases strips.size

  group = free_group(lattice, strips) else return strips
  rest = strips.difference(group)

  // A piece that holds together comes along whole with the group, or is left whole.
  prove every piece: Set<Strip> {
    if is_within(piece, strips) and holds_together(lattice, piece) {
      is_within(piece, group) or is_within(piece, rest)
    }
  } by {
    prove not can_lift_free(lattice, group, piece)
  }

  proof part_is_smaller(group, strips)
  proof part_is_smaller(rest, strips)
  upper = largest_piece(lattice, group)
  lower = largest_piece(lattice, rest)
  if upper.size >= lower.size { upper } else { lower }
}

// Some strip of `piece` that isn't in `kept` lies on one that is.
spec fn covers(lattice: Lattice, piece: Set<Strip>, kept: Set<Strip>) -> Bool {
  any upper in piece {
    not kept.has(upper) and any lower in kept { lattice.lies_on(upper, lower) }
  }
}

// No other piece that holds together is larger than `kept`, or is as large and lies on it.
spec fn is_largest(lattice: Lattice, kept: Set<Strip>, strips: Set<Strip>) -> Bool {
  every piece: Set<Strip> {
    if is_within(piece, strips) and holds_together(lattice, piece) and piece.size > 1 {
      piece.size < kept.size or (piece.size == kept.size and not covers(lattice, piece, kept))
    }
  }
}

// The strips that reach the pie are the largest piece that holds together. A strip by itself isn't
// woven into anything, so if there's no larger piece then they all drop.
pub spec fn reaches_the_pie(lattice: Lattice, kept: Set<Strip>) -> Bool {
  is_within(kept, lattice.strips())
    and holds_together(lattice, kept)
    and kept.size != 1
    and is_largest(lattice, kept, lattice.strips())
}

pub fn kept_strips(lattice: Lattice) -> Set<Strip> {
  claim reaches_the_pie(lattice, result)

  // A lattice that holds together never loses a strip, and one that doesn't always does.
  claim is_within(lattice.strips(), result) == holds_together(lattice, lattice.strips())

  strips = lattice.strips()
  piece = largest_piece(lattice, strips)
  prove every group: Set<Strip> {
    if is_within(strips, piece) and can_lift_free(lattice, group, strips) {
      can_lift_free(lattice, group, piece)
    }
  }

  if piece.size > 1 { piece } else { Set() }
}

// Both the oven and the board go by this.
pub fn dropped_strips(lattice: Lattice) -> Set<Strip> {
  claim result.is_empty() == holds_together(lattice, lattice.strips())

  lattice.strips().difference(kept_strips(lattice))
}
