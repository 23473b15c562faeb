// Where the strips lie. Lattices are drawn about the origin, with their strips 100 units apart, and
// are then scaled to fit the pie.
import ./lattice { Lattice, Strip, Width }

pub const spacing = 100.0
pub const half_breadth = 37.0

// These are in the stage's units, of which it has 1000 each way.
const filling_radius = 358.0
pub const trim_radius = 405.0

// The pastry wheel leaves one wave in each `flute` of an edge.
const flute = 25.0

// How far a strip's center line is from the middle of the lattice.
pub fn offset(width: Width, position: F64) -> F64 { (position - F64(width - 1) / 2.0) * spacing }

// This keeps the corner crossings clear of the rim, so that none is hidden or trimmed away.
pub fn scale(width: Width) -> F64 {
  filling_radius / ((half_breadth - offset(width, 0.0)) * 2.0.sqrt())
}

// Half of the way from rim to rim, along a line that's this far from the middle.
fn half_span(width: Width, across: F64) -> F64 {
  radius = trim_radius / scale(width)
  (radius * radius - across * across).sqrt()
}

// Half of a strip's length. Strips are cut to reach the rim, so the middle ones are the longest.
pub fn reach(width: Width, strip: Strip) -> F64 {
  (half_span(width, offset(width, F64(strip.position()))) / flute).ceil() * flute
}

// Every strip is drawn along the x axis. This puts it in its place, and an upright is turned to run
// down the page.
pub fn placement(width: Width, strip: Strip) -> Text {
  across = offset(width, F64(strip.position()))
  if strip is :row(_) { "translate(0 {across})" } else { "translate({across} 0) rotate(90)" }
}

pub fn to_crossing(lattice: Lattice, at: Int) -> Text {
  x = offset(lattice.width, F64(lattice.column_of(at)))
  y = offset(lattice.width, F64(lattice.row_of(at)))
  "translate({x} {y})"
}

// A line from rim to rim, in the gap between a row and the one above it.
pub fn line_above(width: Width, row: Int) -> Text {
  y = offset(width, F64(row) - 0.5)
  "M-{half_span(width, y)} {y}H{half_span(width, y)}"
}

// A length of fluted pastry. Both ends are multiples of `flute`, so that a short piece that's drawn
// over a long one matches its edges.
pub fn outline(from: F64, to: F64) -> Text {
  waves = ((to - from) / flute).round().to_int_clamped(0, 1000)
  "M{from} -{half_breadth}"
    + "q6.25 -5 12.5 0t12.5 0".repeat(waves)
    + "v{2.0 * half_breadth}"
    + "q-6.25 -5 -12.5 0t-12.5 0".repeat(waves)
    + "z"
}

pub fn whole_outline(width: Width, strip: Strip) -> Text {
  outline(-reach(width, strip), reach(width, strip))
}
