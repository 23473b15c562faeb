// Compares a lattice with a pattern. The pattern is tried in every sideways position, and the
// lattice is marked against the one that suits it best.
import ./lattice { Lattice }
import ./pattern { Pattern }

pub data Marking {
  shift: Int,            // This is how many uprights to the right the pattern was found.
  mistakes: List<Size>,  // These are positions in the lattice's passes.
}

// The first `given` crossings were made by the page, so they can't count against the player.
spec fn is_mistake(pattern: Pattern, lattice: Lattice, given: Size, shift: Int, at: Int) -> Bool {
  given <= at < lattice.passes.size
    and lattice.passes[at] != pattern.pass_at(lattice.width, at, shift)
}

spec fn mistake_count(pattern: Pattern, lattice: Lattice, given: Size, shift: Int) -> Int {
  range_list(0, lattice.passes.size).count(at => is_mistake(pattern, lattice, given, shift, at))
}

// Every crossing that the player made is as the pattern has it, at this shift.
pub spec fn is_flawless(pattern: Pattern, lattice: Lattice, given: Size, shift: Int) -> Bool {
  every at in given..lattice.passes.size {
    lattice.passes[at] == pattern.pass_at(lattice.width, at, shift)
  }
}

pub spec fn is_fair(marking: Marking, pattern: Pattern, lattice: Lattice, given: Size) -> Bool {
  Marking { shift: found, mistakes } = marking

  // The mistakes are just the crossings that differ from the pattern where it was found.
  are_exact = mistakes.size == mistake_count(pattern, lattice, given, found) and every at: Size {
    mistakes.has(at) == is_mistake(pattern, lattice, given, found, at)
  }

  // No other sideways position would have been kinder.
  are_fewest = every shift: Int {
    mistakes.size <= mistake_count(pattern, lattice, given, shift)
  }

  // Nobody loses a mark for a flawless pattern that's only shifted.
  forgives_shifts = every shift: Int {
    if is_flawless(pattern, lattice, given, shift) { mistakes.is_empty() }
  }

  0 <= found < pattern.period and are_exact and are_fewest and forgives_shifts
}

fn mistakes_at(pattern: Pattern, lattice: Lattice, given: Size, shift: Int) -> List<Size> {
  claim every at: Size {
    result.has(at) == is_mistake(pattern, lattice, given, shift, at)
  }

  claim result.size == mistake_count(pattern, lattice, given, shift)

  var mistakes = List<Size>()
  for at, pass in lattice.passes {
    if at >= given and pass != pattern.pass_at(lattice.width, at, shift) { mistakes.push(at) }
  }

  mistakes
}

pub fn mark(pattern: Pattern, lattice: Lattice, given: Size) -> Marking {
  claim is_fair(result, pattern, lattice, given)

  var best = Marking { shift: 0, mistakes: mistakes_at(pattern, lattice, given, 0) }
  for shift in 1..pattern.period {
    invariant every tried in 0..shift {
      best.mistakes.size <= mistake_count(pattern, lattice, given, tried)
    }

    mistakes = mistakes_at(pattern, lattice, given, shift)
    if mistakes.size < best.mistakes.size { best = Marking { shift, mistakes } }
  }

  // The pattern repeats, so one period has covered every position.
  prove every shift: Int {
    mistake_count(pattern, lattice, given, shift)
      == mistake_count(pattern, lattice, given, shift.floor_mod(pattern.period))
  }

  best
}
