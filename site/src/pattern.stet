// The patterns that a lattice can follow.
import ./lattice { Lattice, Pass, Width }

// A pattern repeats sideways after `period` uprights.
pub table Pattern | period: Int {
  checker         | 2
  diagonal        | 4
  diamond         | 12
}

// How far a strip is from the nearest diamond's center, which comes every 12 strips.
fn from_center(position: Int) -> Int {
  step = position.floor_mod(12)
  min(step, 12 - step)
}

// A pattern has no edges. Its rows and columns are counted from the middle of the pie.
fn Pattern.is_over(self, row: Int, column: Int) -> Bool {
  match self {
    :checker => (column + row).floor_mod(2) == 0
    :diagonal => (column - row).floor_mod(4) < 2
    :diamond => (from_center(column) + from_center(row)) % 4 is 1 | 2
  }
}

// What the pattern asks for at a lattice's crossing number `at`, if the whole pattern is moved
// `shift` uprights to the right.
pub fn Pattern.pass_at(self, width: Width, at: Size, shift: Int = 0) -> Pass {
  middle = width / 2

  // Whole periods make no difference, as `shifts_sideways` proves.
  column = at % width - middle - shift.floor_mod(@period)
  if @is_over(at / width - middle, column) { :over } else { :under }
}

// The first rows of a lattice that follows the pattern exactly.
pub fn Pattern.woven(self, width: Width, rows: Size, shift: Int = 0) -> Lattice {
  claim result.width == width and result.passes.size == rows * width
  claim every at, pass in result.passes { pass == @pass_at(width, at, shift) }

  Lattice { width, passes: List.filled_by(rows * width, at => @pass_at(width, at, shift)) }
}

// A shift really does move the pattern sideways, however far it goes.
pub proof fn shifts_sideways(pattern: Pattern, row: i32, column: i32, shift: i32) {
  claim pattern.is_over(row, Int(column) - Int(shift).floor_mod(pattern.period))
    == pattern.is_over(row, Int(column) - shift)

  prove from_center(Int(column) - Int(shift).floor_mod(12)) == from_center(Int(column) - shift)
}
