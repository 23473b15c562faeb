// A square lattice of pastry strips. The uprights are laid down first, and the rows are then woven
// across them, from the top row to the bottom one and from left to right.
import json { Json }

// What a row does where it meets an upright.
pub type Pass = over | under

// The number of uprights, which is also the number of rows.
pub type Width = Int where 1 <= it <= 26  // Each upright is named by a letter.

// Strips are counted from 0.
pub type Strip = upright(Int) | row(Int)

// A crossing is stored as one Pass, so it can't have both strips on top, or neither.
pub data Lattice {
  width: Width,
  passes: List<Pass> = [],  // These are the crossings so far, in the order that they were made.
}

pub Pass is Json
pub Lattice is Json

// A baker's own lattice is whole, and of a size that the board offers.
pub type BoardSize = Width where 5 <= it <= 11
pub type Drawing = Lattice where 5 <= it.width <= 11 and it.is_whole()

// Returns none if there's no such crossing, or it hasn't been made yet.
pub fn Lattice.pass_at(self, row: Int, column: Int) -> Pass? {
  if not (0 <= row < @width and 0 <= column < @width) { return none }
  @passes.get(row * @width + column)
}

pub fn Lattice.row_of(self, at: Int) -> Int { at / @width }
pub fn Lattice.column_of(self, at: Int) -> Int { at % @width }

pub fn Lattice.is_whole(self) -> Bool { @passes.size == @width * @width }

// The same lattice, with the other strip on top at one crossing.
pub fn Lattice.turned_at(self, at: Size) -> Lattice {
  require at < @passes.size
  claim result.width == @width and result.passes.size == @passes.size
  claim every i, pass in result.passes { (pass != @passes[i]) == (i == at) }

  var turned = self
  turned.passes[at] = if @passes[at] == :over { :under } else { :over }
  turned
}

// Whether the two strips cross, with `upper` on top.
pub fn Lattice.lies_on(self, upper: Strip, lower: Strip) -> Bool {
  // Only a row and an upright of this lattice can, and only once their crossing has been made.
  claim if result {
    (row, column) = if upper is :row(_) { (upper, lower) } else { (lower, upper) }
    row is :row(down)
      and column is :upright(across)
      and 0 <= down < @width
      and 0 <= across < @width
      and down * @width + across < @passes.size
  }

  match (upper, lower) {
    (:row(row), :upright(column)) => @pass_at(row, column) is some(:over)
    (:upright(column), :row(row)) => @pass_at(row, column) is some(:under)
    else => false
  }
}

// Every crossing has exactly one strip on top, and it's the one that its pass says.
pub proof fn one_strip_is_on_top(lattice: Lattice, row: Int, column: Int) {
  require 0 <= row < lattice.width and 0 <= column < lattice.width
  require row * lattice.width + column < lattice.passes.size

  spec pass = lattice.passes[row * lattice.width + column]
  claim lattice.lies_on(:row(row), :upright(column)) == (pass == :over)
  claim lattice.lies_on(:upright(column), :row(row)) == (pass != :over)
}

// All the strips of the finished lattice, with the uprights first.
pub fn Lattice.strips(self) -> Set<Strip> {
  claim every i: Int { result.has(:upright(i)) == (0 <= i < @width) }
  claim every i: Int { result.has(:row(i)) == (0 <= i < @width) }
  claim result.size <= 2 * @width
  claim never panics

  var strips = Set<Strip>()
  for column in 0..@width { strips.add(:upright(column)) }

  for row in 0..@width {
    invariant strips.size <= @width + row

    strips.add(:row(row))
  }

  strips
}

pub fn Strip.position(self) -> Int {
  match self {
    :upright(position) | :row(position) => position
  }
}

// A crossing is named as a map's square is, such as "C4".
pub fn Lattice.crossing_label(self, at: Int) -> Text {
  Strip.upright(@column_of(at)).label() + Strip.row(@row_of(at)).label()
}

// The page gives the uprights letters, and the rows numbers.
pub fn Strip.label(self) -> Text {
  match self {
    :upright(column) => "{Char(u8(Int('A') + column))}"
    :row(row) => "{row + 1}"
  }
}
