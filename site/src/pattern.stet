// The patterns that a lattice can follow.
import ./lattice { Lattice, Pass, Width }

// A pattern repeats sideways after `period` uprights.
pub table Pattern | period: Int {
  checker         | 2
  diagonal        | 4
  diamond         | 12
}

// How far a position is from the nearest multiple of 12.
spec fn steps_out(position: Int) -> Int { ((position + 6).floor_mod(12) - 6).abs() }

// The shapes as a baker would describe them. The claims use this, and the code never does.
spec fn goes_over(pattern: Pattern, row: Int, column: Int) -> Bool {
  match pattern {
    // Over one and under one, and each row does the opposite of the one above.
    :checker => column.floor_mod(2) == row.floor_mod(2)
    // Over two and under two, and each row starts one upright further right.
    :diagonal =>
      column.floor_mod(4) == row.floor_mod(4) or column.floor_mod(4) == (row + 1).floor_mod(4)
    // Rings that are two strips broad, round one center and as far out as the pie goes.
    :diamond => (row.abs() + column.abs()) % 4 is 1 | 2
  }
}

// How far a strip is from the nearest diamond's center, which comes every 12 strips.
fn from_center(position: Int) -> Int {
  claim result == steps_out(position)

  step = position.floor_mod(12)
  min(step, 12 - step)
}

// A pattern has no edges. Its rows and columns are counted from the middle of the pie.
fn Pattern.is_over(self, row: Int, column: Int) -> Bool {
  claim result == goes_over(self, row, column)

  match self {
    :checker => (column + row).floor_mod(2) == 0
    :diagonal => (column - row).floor_mod(4) < 2
    :diamond => (from_center(column) + from_center(row)) % 4 is 1 | 2
  }
}

// What the pattern asks for at a lattice's crossing number `at`, if the whole pattern is moved
// `shift` uprights to the right.
pub fn Pattern.pass_at(self, width: Width, at: Size, shift: Int = 0) -> Pass {
  claim (result == :over) == goes_over(self, at / width - width / 2, at % width - width / 2 - shift)

  middle = width / 2

  // Whole periods make no difference, as the claim shows.
  column = at % width - middle - shift.floor_mod(@period)
  prove steps_out(column) == steps_out(at % width - middle - shift) or self != :diamond
  if @is_over(at / width - middle, column) { :over } else { :under }
}

// The first rows of a lattice that follows the pattern exactly.
pub fn Pattern.woven(self, width: Width, rows: Size, shift: Int = 0) -> Lattice {
  claim result.width == width and result.passes.size == rows * width
  claim every at, pass in result.passes { pass == @pass_at(width, at, shift) }

  Lattice { width, passes: List.filled_by(rows * width, at => @pass_at(width, at, shift)) }
}

// What the judge asks for at a row and an upright, which are counted from the top left.
spec fn asked(pattern: Pattern, width: Width, row: u8, column: u8, shift: Int) -> Pass {
  pattern.pass_at(width, Int(row) * width + column, shift)
}

// A shift really does move the pattern sideways, however far it goes: whatever is asked for at one
// upright is asked for further along the same row, once the pattern has been moved that much more.
pub proof fn shifts_sideways(
  pattern: Pattern,
  width: Width,
  row: u8,
  from: u8,
  to: u8,
  shift: Int,
  moved: Int,
) {
  require from < width and to < width and moved - shift == Int(to) - from

  claim asked(pattern, width, row, to, moved) == asked(pattern, width, row, from, shift)
}
