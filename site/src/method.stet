// How to weave a lattice in real pastry. A baker can't slide a strip under another, and instead
// folds back the uprights that are to end up on top.
import ./geometry
import ./lattice { Lattice, Strip }
import ./wording { in_a_sentence }

const pie_millimeters = 230.0

// The columns of the uprights that lie on this row.
fn folded_back(lattice: Lattice, row: Int) -> List<Int> {
  claim every column: Int {
    result.has(column) == lattice.lies_on(:upright(column), :row(row))
  }

  var columns = List<Int>()
  for column in 0..lattice.width {
    if lattice.pass_at(row, column) is some(:under) { columns.push(column) }
  }

  columns
}

pub fn preparation(lattice: Lattice) -> Text {
  millimeters_per_unit =
    geometry.scale(lattice.width) * pie_millimeters / (2.0 * geometry.trim_radius)
  breadth = 2.0 * geometry.half_breadth * millimeters_per_unit
  last = Strip.upright(lattice.width - 1).label()
  "For a 23 cm (9 inch) pie, cut {2 * lattice.width} strips of chilled pastry, each about {breadth.to_fixed(0)} mm wide. "
    + "Lay {lattice.width} of them upright on baking paper, with small gaps, and call them A to {last} from the left."
}

// There's one step for each row, from the top.
pub fn steps(lattice: Lattice) -> List<Text> {
  List.filled_by(lattice.width, row => {
    letters = folded_back(lattice, row).map(column => Strip.upright(column).label())
    "Fold back {in_a_sentence(letters)}"
  })
}
