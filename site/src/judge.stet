// Compares a lattice with a pattern. The pattern is tried in every sideways position, and the
// lattice is marked against the one that suits it best.
import ./lattice { Lattice }
import ./pattern { Pattern, can_sit_at, wanted }

pub data Marking {
  shift: Int,            // The pattern was found this far right, or left if it's negative.
  mistakes: List<Size>,  // These are positions in the lattice's passes.
}

// The first `given` crossings were made by the page, so they can't count against the player.
spec fn is_mistake(pattern: Pattern, lattice: Lattice, given: Size, shift: Int, at: Int) -> Bool {
  given <= at < lattice.passes.size
    and lattice.passes[at] != wanted(pattern, lattice.width, at, shift)
}

spec fn mistake_count(pattern: Pattern, lattice: Lattice, given: Size, shift: Int) -> Int {
  range_list(0, lattice.passes.size).count(at => is_mistake(pattern, lattice, given, shift, at))
}

// The pattern can sit at this shift, and every crossing that the player made is as it has it there.
pub spec fn is_flawless(pattern: Pattern, lattice: Lattice, given: Size, shift: Int) -> Bool {
  can_sit_at(pattern, lattice.width, shift) and every at in given..lattice.passes.size {
    lattice.passes[at] == wanted(pattern, lattice.width, at, shift)
  }
}

pub spec fn is_fair(marking: Marking, pattern: Pattern, lattice: Lattice, given: Size) -> Bool {
  Marking { shift: found, mistakes } = marking

  // The mistakes are just the crossings that differ from the pattern where it was found.
  are_exact = mistakes.size == mistake_count(pattern, lattice, given, found) and every at: Size {
    mistakes.has(at) == is_mistake(pattern, lattice, given, found, at)
  }

  // No other sideways position would have been kinder.
  are_fewest = every shift: Int {
    if can_sit_at(pattern, lattice.width, shift) {
      mistakes.size <= mistake_count(pattern, lattice, given, shift)
    }
  }

  // Nobody loses a mark for a flawless pattern that's only shifted.
  forgives_shifts = every shift: Int {
    if is_flawless(pattern, lattice, given, shift) { mistakes.is_empty() }
  }

  can_sit_at(pattern, lattice.width, found) and are_exact and are_fewest and forgives_shifts
}

fn mistakes_at(pattern: Pattern, lattice: Lattice, given: Size, shift: Int) -> List<Size> {
  claim every at: Size {
    result.has(at) == is_mistake(pattern, lattice, given, shift, at)
  }

  claim result.size == mistake_count(pattern, lattice, given, shift)

  var mistakes = List<Size>()
  for at, pass in lattice.passes {
    if at >= given and pass != pattern.pass_at(lattice.width, at, shift) { mistakes.push(at) }
  }

  mistakes
}

// Of two shifts that suit equally well, this takes the nearer one, and then the one to the right.
pub fn mark(pattern: Pattern, lattice: Lattice, given: Size) -> Marking {
  claim is_fair(result, pattern, lattice, given)

  var best = Marking { shift: 0, mistakes: mistakes_at(pattern, lattice, given, 0) }
  (leftmost, rightmost) = pattern.shifts(lattice.width)
  for shift in leftmost..=rightmost {
    invariant every tried in leftmost..shift {
      best.mistakes.size <= mistake_count(pattern, lattice, given, tried)
    }

    mistakes = mistakes_at(pattern, lattice, given, shift)
    if (mistakes.size, shift.abs()) <= (best.mistakes.size, best.shift.abs()) {
      best = Marking { shift, mistakes }
    }
  }

  // A checker or a diagonal repeats, so those shifts have covered all the others.
  prove every shift: Int {
    tried = if pattern == :checker { shift.floor_mod(2) } else { (shift + 1).floor_mod(4) - 1 }
    if pattern != :diamond {
      mistake_count(pattern, lattice, given, shift) == mistake_count(pattern, lattice, given, tried)
    }
  }

  best
}
