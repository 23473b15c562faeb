// A small, flat picture of a lattice.
import ./lattice { Lattice, Pass }

// One path has a cell for each crossing with this pass, drawn the way its top strip runs.
fn cells(lattice: Lattice, pass: Pass) -> Text {
  var path = ""
  for at, made in lattice.passes {
    if made != pass { continue }
    (x, y) = (lattice.column_of(at) * 10, lattice.row_of(at) * 10)
    path.add(if pass == :over { "M{x - 1} {y + 1}h12v8h-12z" } else { "M{x + 1} {y - 1}h8v12h-8z" })
  }

  path
}

pub view Swatch(lattice: Lattice, ...svg) {
  <svg
    ...
    class.swatch={true}
    viewBox="0 0 {lattice.width * 10} {lattice.width * 10}"
    aria-hidden="true"
  >
    <path class="under" d={cells(lattice, :under)}/>
    <path class="over" d={cells(lattice, :over)}/>
  </svg>
}
