// Lattices that are the same on both sides of a fold down the middle.
import ./lattice { Lattice }

// A crossing's twin is on the same row, as far from the other edge.
pub fn twin(lattice: Lattice, at: Size) -> Size {
  require lattice.is_whole() and at < lattice.passes.size
  claim result < lattice.passes.size and lattice.row_of(result) == lattice.row_of(at)
  claim lattice.column_of(result) == lattice.width - 1 - lattice.column_of(at)

  lattice.row_of(at) * lattice.width + (lattice.width - 1 - lattice.column_of(at))
}

// Every crossing is the same way up as its twin.
pub spec fn is_mirrored(lattice: Lattice) -> Bool {
  lattice.is_whole()
    and every at, pass in lattice.passes { pass == lattice.passes[twin(lattice, at)] }
}

// The same lattice, with its right half made a mirror image of its left.
pub fn mirrored(lattice: Lattice) -> Lattice {
  require lattice.is_whole()
  claim result.width == lattice.width and is_mirrored(result)
  claim every at, pass in lattice.passes {
    if 2 * lattice.column_of(at) < lattice.width { result.passes[at] == pass }
  }

  passes = List.filled_by(lattice.passes.size, at => lattice.passes[min(at, twin(lattice, at))])
  Lattice { width: lattice.width, passes }
}

// A crossing on the middle upright is its own twin, and is turned just once.
pub fn turned_with_twin(lattice: Lattice, at: Size) -> Lattice {
  require lattice.is_whole() and at < lattice.passes.size
  claim result.width == lattice.width and result.is_whole()
  claim every i, pass in result.passes {
    (pass != lattice.passes[i]) == (i == at or i == twin(lattice, at))
  }

  claim if is_mirrored(lattice) { is_mirrored(result) }

  (turned, other) = (lattice.turned_at(at), twin(lattice, at))
  if other == at { turned } else { turned.turned_at(other) }
}
