// Draws the baking mat that a lattice is woven on, and the marks that help with the weaving.
import ./geometry { offset }
import ./lattice { Lattice, Pass, Strip, Width }

pub view Mat(width: Width) {
  <g class="mat">
    <rect class="shadow" x="-476" y="-472" width="960" height="960" rx="44"/>
    <rect class="silicone" x="-480" y="-480" width="960" height="960" rx="44"/>
    <rect class="print" x="-466" y="-466" width="932" height="932" rx="32"/>
    for ring in 1..=4 {
      <circle class="print" r={geometry.trim_radius * F64(ring) / 4.0}/>
    }
    <Flour x={-372.0} y={372.0}/>
    <Flour x={376.0} y={-368.0}/>
    for position in 0..width {
      <Label width={width} strip={:upright(position)}/>
      <Label width={width} strip={:row(position)}/>
    }
  </g>
}

// A pinch of flour, which thins out from its middle.
view Flour(x: F64, y: F64) {
  <g class="flour" transform="translate({x} {y})">
    for i in 0..90 {
      <circle cx={4 + i * i / 85} r={1 + i * 7 % 3} transform="rotate({i * i * 37})"/>
    }
  </g>
}

// A strip's letter or number, just past its top or its right end. Away from the mat, it needs a tag
// to be read against.
pub view Label(width: Width, strip: Strip, is_tagged: Bool = false) {
  live across = offset(width, F64(strip.position())) * geometry.scale(width)
  live along = min(geometry.reach(width, strip) * geometry.scale(width) + 26.0, 446.0)
  live place = if strip is :row(_) { (@along, @across) } else { (@across, -@along) }

  <g class="label" transform="translate({@place.0} {@place.1})">
    if is_tagged { <circle r="21"/> }
    <text>{strip.label()}</text>
  </g>
}

// For practice, this puts a dot wherever the sliding row has still to go over.
pub view Dots(lattice: Lattice, goal: Lattice) {
  live row_end = (lattice.row_of(lattice.passes.size) + 1) * lattice.width

  <g transform="scale({geometry.scale(lattice.width)})">
    for at in lattice.passes.size..@row_end {
      if goal.passes.get(at) is not some(:over) { continue }
      <circle
        class="dot"
        r="21"
        data-crossing={lattice.crossing_label(at)}
        transform={geometry.to_crossing(lattice, at)}
      />
    }
  </g>
}

// Rings the crossing that's about to be decided, and says which way it would go now. A bead marks
// the row's tip, which can't be seen while it's under an upright.
pub view Aim(lattice: Lattice, tip: F64, pass: Pass) {
  live scale = geometry.scale(lattice.width)
  live x = offset(lattice.width, F64(lattice.column_of(lattice.passes.size))) * @scale
  live y = offset(lattice.width, F64(lattice.row_of(lattice.passes.size))) * @scale

  <circle class="bead" cx={offset(lattice.width, tip) * @scale} cy={@y} r={5.0 + 7.0 * @scale}/>
  <g class="aim {pass.name}" transform="translate({@x} {@y})">
    <circle r={48.0 * @scale}/>
    <g transform="translate(0 {48.0 * @scale + 30.0})">
      <rect x="-56" y="-21" width="112" height="42" rx="21"/>
      <text>{pass.name}</text>
    </g>
  </g>
}
