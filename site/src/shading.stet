// The light and color that make flat strips look like woven dough.
import ./geometry { half_breadth }
import ./lattice { Lattice, Pass, Strip }

// The shade where a lower strip ducks beneath an upper one, at those of the first `count` crossings
// that have this pass.
pub view Dips(lattice: Lattice, pass: Pass, count: Int, dropped: [Strip]) {
  for at in 0..count {
    if lattice.passes.get(at) != some(pass) { continue }
    <rect
      class="dip"
      class.gone={is_undone(lattice, at, dropped)}
      x={-half_breadth}
      y="-60"
      width={2.0 * half_breadth}
      height="120"
      transform={along_top_strip(lattice, at)}
    />
  }
}

// The raised part of each upper strip, which catches the light and browns first.
pub view Bumps(lattice: Lattice, count: Int, dropped: [Strip]) {
  for at in 0..count {
    <ellipse
      class="bump"
      class.gone={is_undone(lattice, at, dropped)}
      rx="58"
      ry="35"
      transform={along_top_strip(lattice, at)}
    />
  }
}

fn is_undone(lattice: Lattice, at: Int, dropped: [Strip]) -> Bool {
  dropped.has(:row(lattice.row_of(at))) or dropped.has(:upright(lattice.column_of(at)))
}

// This moves to a crossing, and turns so that the strip on top runs along the x axis.
fn along_top_strip(lattice: Lattice, at: Int) -> Text {
  turn = if lattice.passes.get(at) is some(:over) { 0 } else { 90 }
  "{geometry.to_crossing(lattice, at)} rotate({turn})"
}

pub view Paints(is_baked: Bool) {
  <defs class.baked={is_baked}>
    <linearGradient id="butter" x2="0" y2="1"><DoughStops/></linearGradient>
    <linearGradient id="spice" x2="0" y2="1"><DoughStops/></linearGradient>
    <linearGradient id="dip" x2="0" y2="1">
      <stop offset="0" stop-opacity="0"/>
      <stop offset="0.2" stop-opacity="0.5"/>
      <stop offset="0.8" stop-opacity="0.5"/>
      <stop offset="1" stop-opacity="0"/>
    </linearGradient>
    <radialGradient id="bump">
      <stop offset="0" stop-opacity="0.6"/>
      <stop offset="0.55" stop-opacity="0.3"/>
      <stop offset="1" stop-opacity="0"/>
    </radialGradient>
    <pattern id="flecks" width="131" height="67" patternUnits="userSpaceOnUse">
      <path d="M9 12h1M31 50h2M47 22l1 1M66 58h1M78 9l2 1M95 41h1M118 17l1 2M110 60h1M20 33h1M60 37h1"/>
    </pattern>
  </defs>
}

view DoughStops() {
  <stop class="edge" offset="0"/>
  <stop offset="0.2"/>
  <stop offset="0.75"/>
  <stop class="edge" offset="1"/>
}
