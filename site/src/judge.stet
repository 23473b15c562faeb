// Compares a lattice with a pattern. Every reading of it is tried: each sideways position of the
// pattern, with no slip and with each one that it could have. The kindest is used.
import ./lattice { BoardSize, Lattice }
import ./pattern { Pattern, can_sit_at, wanted }

const slip_cost = 2

pub type Side = left | right

// From this row down to the last, the pattern sits one upright further to that side.
pub data Slip { row: Int, side: Side }

// One way to read a lattice.
pub data Reading {
  shift: Int,  // Above any slip, the pattern is this far right, or left if it's negative.
  slip: Slip? = none,
}

pub data Marking {
  reading: Reading,
  mistakes: List<Size>,  // These are positions in the lattice's passes.
}

// Where the pattern sits for a row.
spec fn position(reading: Reading, row: Int) -> Int {
  slip = reading.slip else return reading.shift
  if row < slip.row { return reading.shift }
  if slip.side == :left { reading.shift - 1 } else { reading.shift + 1 }
}

// A slip starts at one of the player's rows, but not their first, and the pattern has to be able to
// sit both where it was and where it goes.
spec fn is_allowed(pattern: Pattern, lattice: Lattice, given: Size, reading: Reading) -> Bool {
  can_sit_at(pattern, lattice.width, reading.shift)
    and if reading.slip is some(slip) {
      given / lattice.width < slip.row < lattice.width
        and can_sit_at(pattern, lattice.width, position(reading, slip.row))
    }
}

// The first `given` crossings were made by the page, so they can't count against the player.
spec fn is_mistake(
  pattern: Pattern,
  lattice: Lattice,
  given: Size,
  reading: Reading,
  at: Int,
) -> Bool {
  given <= at < lattice.passes.size
    and lattice.passes[at]
      != wanted(pattern, lattice.width, at, position(reading, at / lattice.width))
}

spec fn mistake_count(pattern: Pattern, lattice: Lattice, given: Size, reading: Reading) -> Int {
  range_list(0, lattice.passes.size).count(at => is_mistake(pattern, lattice, given, reading, at))
}

// The marks that a reading loses.
spec fn cost(pattern: Pattern, lattice: Lattice, given: Size, reading: Reading) -> Int {
  mistake_count(pattern, lattice, given, reading) + if reading.slip is none { 0 } else { 2 }
}

// Of two readings that lose the same marks, whether the first is the one to take.
spec fn wins_tie(one: Reading, other: Reading) -> Bool {
  if (one.slip is none) != (other.slip is none) { return one.slip is none }
  if one.shift.abs() != other.shift.abs() { return one.shift.abs() < other.shift.abs() }
  if one.shift != other.shift { return one.shift > other.shift }
  (some(slip), some(other_slip)) = (one.slip, other.slip) else return false
  if slip.row != other_slip.row { return slip.row > other_slip.row }
  slip.side == :right and other_slip.side == :left
}

// The other reading neither loses fewer marks, nor wins a tie.
spec fn stands_against(marking: Marking, other: Reading, other_cost: Int) -> Bool {
  marking.marks_lost() < other_cost
    or (marking.marks_lost() == other_cost and not wins_tie(other, marking.reading))
}

// The pattern can sit at this shift, and every crossing that the player made is as it has it there.
pub spec fn is_flawless(pattern: Pattern, lattice: Lattice, given: Size, shift: Int) -> Bool {
  can_sit_at(pattern, lattice.width, shift) and every at in given..lattice.passes.size {
    lattice.passes[at] == wanted(pattern, lattice.width, at, shift)
  }
}

pub spec fn is_fair(marking: Marking, pattern: Pattern, lattice: Lattice, given: Size) -> Bool {
  Marking { reading: found, mistakes } = marking

  // The mistakes are just the crossings that differ from the pattern where it was found.
  are_exact = mistakes.size == mistake_count(pattern, lattice, given, found) and every at: Size {
    mistakes.has(at) == is_mistake(pattern, lattice, given, found, at)
  }

  // No other reading, with a slip or without, would have been kinder, or should have won a tie.
  is_kindest = every other: Reading {
    if is_allowed(pattern, lattice, given, other) {
      stands_against(marking, other, cost(pattern, lattice, given, other))
    }
  }

  // Nobody loses a mark for a flawless pattern that's only shifted.
  forgives_shifts = every shift: Int {
    if is_flawless(pattern, lattice, given, shift) { marking.marks_lost() == 0 }
  }

  is_allowed(pattern, lattice, given, found) and are_exact and is_kindest and forgives_shifts
}

pub fn Marking.marks_lost(self) -> Int {
  claim result == @mistakes.size + if @reading.slip is none { 0 } else { 2 }

  if @reading.slip is none { @mistakes.size } else { @mistakes.size + slip_cost }
}

fn Reading.shift_at(self, row: Int) -> Int {
  match @slip {
    some(slip) if row >= slip.row => if slip.side == :right { @shift + 1 } else { @shift - 1 }
    else => @shift
  }
}

fn mark_as(pattern: Pattern, lattice: Lattice, given: Size, reading: Reading) -> Marking {
  claim result.reading == reading
  claim every at: Size {
    result.mistakes.has(at) == is_mistake(pattern, lattice, given, reading, at)
  }

  claim result.mistakes.size == mistake_count(pattern, lattice, given, reading)
  claim result.mistakes.size <= max(lattice.passes.size - given, 0)

  var mistakes = List<Size>()
  for at, pass in lattice.passes {
    shift = reading.shift_at(lattice.row_of(at))
    if at >= given and pass != pattern.pass_at(lattice.width, at, shift) { mistakes.push(at) }
  }

  Marking { reading, mistakes }
}

// The readings that are worth trying.
spec fn is_tried(pattern: Pattern, lattice: Lattice, given: Size, reading: Reading) -> Bool {
  (leftmost, rightmost) = pattern.shifts(lattice.width)
  is_allowed(pattern, lattice, given, reading) and leftmost <= reading.shift <= rightmost
}

fn readings(pattern: Pattern, lattice: Lattice, given: Size) -> List<Reading> {
  claim every reading: Reading {
    result.has(reading) == is_tried(pattern, lattice, given, reading)
  }

  var found = List<Reading>()
  (leftmost, rightmost) = pattern.shifts(lattice.width)
  for shift in leftmost..=rightmost {
    found.push(Reading { shift })
    for row in lattice.row_of(given) + 1..lattice.width {
      invariant every reading: Reading {
        is_done = reading.shift < shift
          or (reading.shift == shift and if reading.slip is some(slip) { slip.row < row })
        found.has(reading) == (is_tried(pattern, lattice, given, reading) and is_done)
      }

      if pattern.fits_at(lattice.width, shift - 1) {
        found.push(Reading { shift, slip: Slip { row, side: :left } })
      }

      if pattern.fits_at(lattice.width, shift + 1) {
        found.push(Reading { shift, slip: Slip { row, side: :right } })
      }
    }
  }

  found
}

// The lowest is chosen. After the marks lost come the ties: no slip, the nearer shift, the shift to
// the right, the later slip, and the slip to the right.
fn Marking.rank(self) -> (Int, Bool, Int, Bool, Int, Bool) {
  Reading { shift, slip } = @reading
  (
    @marks_lost(),
    slip is not none,
    shift.abs(),
    shift < 0,
    -(slip?.row else 0),
    slip?.side == :left,
  )
}

pub fn mark(pattern: Pattern, lattice: Lattice, given: Size) -> Marking {
  claim is_fair(result, pattern, lattice, given)

  // The tally never goes below nothing, and a slip is never blamed on a row that isn't begun.
  claim result.marks_lost() <= max(lattice.passes.size - given, 0)
  claim if result.reading.slip is some(slip) { slip.row * lattice.width < lattice.passes.size }

  var best = mark_as(pattern, lattice, given, Reading { shift: 0 })
  candidates = readings(pattern, lattice, given)
  for turn, reading in candidates {
    invariant is_tried(pattern, lattice, given, best.reading)
    invariant best.marks_lost() <= max(lattice.passes.size - given, 0)
    invariant every tried in candidates[..turn] {
      stands_against(best, tried, cost(pattern, lattice, given, tried))
    }

    prove is_tried(pattern, lattice, given, reading)
    marking = mark_as(pattern, lattice, given, reading)
    if marking.rank() < best.rank() { best = marking }
  }

  // Each reading that's allowed has a stand-in that was tried, and that's no further from the
  // start.
  prove every other: Reading {
    if is_allowed(pattern, lattice, given, other) {
      stands_against(best, other, cost(pattern, lattice, given, other))
    }
  } by {
    repeats(pattern, lattice, given, other)
    prove if is_allowed(pattern, lattice, given, other) { candidates.has(stand_in(pattern, other)) }
  }

  prove every shift: Int {
    if is_flawless(pattern, lattice, given, shift) {
      cost(pattern, lattice, given, Reading { shift }) == 0
    }
  }

  // A slip at a row that isn't begun would cost two marks and save none.
  prove if best.reading.slip is some(slip) and slip.row * lattice.width >= lattice.passes.size {
    mistake_count(pattern, lattice, given, best.reading)
      == mistake_count(pattern, lattice, given, Reading { shift: best.reading.shift })
  } by {
    slips_too_late(pattern, lattice, given, best.reading)
  }

  best
}

// The reading that's tried in place of this one.
spec fn stand_in(pattern: Pattern, reading: Reading) -> Reading {
  match pattern {
    :checker => Reading { ..reading, shift: reading.shift.floor_mod(2) }
    :diagonal => Reading { ..reading, shift: (reading.shift + 1).floor_mod(4) - 1 }
    :diamond => reading
    :drawn(drawing) => {
      reach = (drawing.width - 1) / 2
      Reading { ..reading, shift: (reading.shift + reach).floor_mod(drawing.width) - reach }
    }
  }
}

// Any pattern but a diamond repeats, so the readings that are tried cover all the others.
proof fn repeats(pattern: Pattern, lattice: Lattice, given: Size, reading: Reading) {
  claim mistake_count(pattern, lattice, given, reading)
    == mistake_count(pattern, lattice, given, stand_in(pattern, reading))

  spec other = stand_in(pattern, reading)
  prove every at in 0..lattice.passes.size {
    is_mistake(pattern, lattice, given, reading, at)
      == is_mistake(pattern, lattice, given, other, at)
  } by {
    if pattern is :drawn(drawing) {
      column = at % lattice.width - lattice.width / 2 + drawing.width / 2
      step = position(reading, at / lattice.width) - reading.shift
      comes_round(drawing.width, column - step, reading.shift, (drawing.width - 1) / 2)
    }
  }
}

proof fn comes_round(width: BoardSize, column: Int, shift: Int, reach: Int) {
  claim (column - shift).floor_mod(width)
    == (column - ((shift + reach).floor_mod(width) - reach)).floor_mod(width)
}

proof fn slips_too_late(pattern: Pattern, lattice: Lattice, given: Size, reading: Reading) {
  require reading.slip is some(slip) and slip.row * lattice.width >= lattice.passes.size
  claim mistake_count(pattern, lattice, given, reading)
    == mistake_count(pattern, lattice, given, Reading { shift: reading.shift })
}
