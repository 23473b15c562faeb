// The patterns that a lattice can follow.
import ./lattice { Drawing, Lattice, Pass, Width }

pub type Pattern = checker | diagonal | diamond | drawn(Drawing)

// The shapes as a baker would describe them. The claims use this, and the code never does.
spec fn goes_over(pattern: Pattern, row: Int, column: Int) -> Bool {
  match pattern {
    // Over one and under one, and each row does the opposite of the one above.
    :checker => column.floor_mod(2) == row.floor_mod(2)
    // Over two and under two, and each row starts one upright further right.
    :diagonal =>
      column.floor_mod(4) == row.floor_mod(4) or column.floor_mod(4) == (row + 1).floor_mod(4)
    // Rings that are two strips broad, round one center and as far out as the pie goes.
    :diamond => (row.abs() + column.abs()) % 4 is 1 | 2
    // The baker's own picture, side by side with itself.
    :drawn(drawing) => {
      width = drawing.width
      (down, across) = (row + width / 2, (column + width / 2).floor_mod(width))
      0 <= down < width and drawing.passes[down * width + across] == :over
    }
  }
}

// What the pattern asks for at a lattice's crossing number `at`, if the whole pattern is moved
// `shift` uprights to the right.
pub spec fn wanted(pattern: Pattern, width: Width, at: Int, shift: Int) -> Pass {
  is_over = goes_over(pattern, at / width - width / 2, at % width - width / 2 - shift)
  if is_over { :over } else { :under }
}

// A pattern that repeats can be shifted any distance. A diamond's center has to stay between the
// outer uprights, or else a plain diagonal would pass for it.
pub spec fn can_sit_at(pattern: Pattern, width: Width, shift: Int) -> Bool {
  pattern != :diamond or shift == 0 or 0 < width / 2 + shift < width - 1
}

// The leftmost and rightmost shifts that are worth trying. Beyond those, any pattern but a diamond
// only repeats itself.
pub fn Pattern.shifts(self, width: Width) -> (Int, Int) {
  match self {
    :checker => (0, 1)
    :diagonal => (-1, 2)
    :diamond => (min(0, 1 - width / 2), max(0, width - 2 - width / 2))
    :drawn(drawing) => (-((drawing.width - 1) / 2), drawing.width / 2)
  }
}

pub fn Pattern.fits_at(self, width: Width, shift: Int) -> Bool {
  claim result == can_sit_at(self, width, shift)

  (leftmost, rightmost) = @shifts(width)
  self != :diamond or leftmost <= shift <= rightmost
}

// A pattern has no edges. Its rows and columns are counted from the middle of the pie.
fn Pattern.is_over(self, row: Int, column: Int) -> Bool {
  claim result == goes_over(self, row, column)

  match self {
    :checker => (column + row).floor_mod(2) == 0
    :diagonal => (column - row).floor_mod(4) < 2
    :diamond => (column.abs() + row.abs()).floor_mod(4) is 1 | 2
    :drawn(drawing) => {
      middle = drawing.width / 2
      drawing.pass_at(row + middle, (column + middle).floor_mod(drawing.width)) is some(:over)
    }
  }
}

pub fn Pattern.pass_at(self, width: Width, at: Size, shift: Int = 0) -> Pass {
  claim result == wanted(self, width, at, shift)

  middle = width / 2
  if @is_over(at / width - middle, at % width - middle - shift) { :over } else { :under }
}

// The first rows of a lattice that follows the pattern exactly.
pub fn Pattern.woven(self, width: Width, rows: Size, shift: Int = 0) -> Lattice {
  claim result.width == width and result.passes.size == rows * width
  claim every at, pass in result.passes { pass == @pass_at(width, at, shift) }

  Lattice { width, passes: List.filled_by(rows * width, at => @pass_at(width, at, shift)) }
}

// Where it starts, a drawing asks for its own crossings. Shifted, it asks for them further along
// the same row, and what goes off one edge comes back at the other.
pub proof fn drawing_repeats_sideways(drawing: Drawing, row: u8, column: u8, shift: Int) {
  require row < drawing.width and column < drawing.width

  spec to = u8((column + shift).floor_mod(drawing.width))
  claim asked(:drawn(drawing), drawing.width, row, to, shift)
    == drawing.passes[Int(row) * drawing.width + column]
}

// What the judge asks for at a row and an upright, which are counted from the top left.
spec fn asked(pattern: Pattern, width: Width, row: u8, column: u8, shift: Int) -> Pass {
  wanted(pattern, width, Int(row) * width + column, shift)
}

// A shift really does move the pattern sideways, however far it goes: whatever is asked for at one
// upright is asked for further along the same row, once the pattern has been moved that much more.
pub proof fn shifts_sideways(
  pattern: Pattern,
  width: Width,
  row: u8,
  from: u8,
  to: u8,
  shift: Int,
  moved: Int,
) {
  require from < width and to < width and moved - shift == Int(to) - from

  claim asked(pattern, width, row, to, moved) == asked(pattern, width, row, from, shift)
}
