// Draws a lattice. The rows are drawn over the uprights, and then a short piece of upright is drawn
// again wherever a row goes under. The shapes' colors are in pastry.css.
import ./geometry { half_breadth, offset, outline, placement, spacing, whole_outline }
import ./lattice { Lattice, Pass, Strip, Width }

pub view Pastry(lattice: Lattice, is_baked: Bool) {
  live width = lattice.width

  <g class="pastry" class.baked={is_baked} transform="scale({geometry.scale(@width)})">
    <Paints/>
    <g class="shadows">
      for strip in lattice.strips() key strip.label() {
        <path d={whole_outline(@width, strip)} transform={placement(@width, strip)}/>
      }
    </g>
    for column in 0..@width { <WholeStrip width={@width} strip={:upright(column)}/> }
    for at, pass in lattice.passes key at {
      if pass == :over { <Dip width={@width} at={at} pass={pass}/> }
    }
    for row in 0..@width { <WholeStrip width={@width} strip={:row(row)}/> }
    for at, pass in lattice.passes key at {
      if pass == :under {
        <Dip width={@width} at={at} pass={pass}/>
        <Bridge width={@width} at={at}/>
      }
    }
    for at, pass in lattice.passes key at { <Bump width={@width} at={at} pass={pass}/> }
  </g>
}

view WholeStrip(width: Width, strip: Strip) {
  <g class="strip" data-strip={strip.label()}>
    <Dough width={width} strip={strip} shape={whole_outline(width, strip)}/>
  </g>
}

// The piece of an upright that covers a row.
view Bridge(width: Width, at: Int) {
  live middle = offset(width, F64(at / width))

  <g
    class="bridge"
    data-crossing="{Strip.upright(at % width).label()}{Strip.row(at / width).label()}"
  >
    <Dough
      width={width}
      strip={:upright(at % width)}
      shape={outline(@middle - spacing / 2.0, @middle + spacing / 2.0)}
    />
  </g>
}

view Dough(width: Width, strip: Strip, shape: Str) {
  <g transform={placement(width, strip)}>
    <path class={if strip is :row(_) { "butter" } else { "spice" }} d={shape}/>
    <path class="flecks" d={shape}/>
  </g>
}

// This moves to a crossing, and turns so that the strip on top runs along the x axis.
fn along_top_strip(width: Width, at: Int, pass: Pass) -> Text {
  x = offset(width, F64(at % width))
  y = offset(width, F64(at / width))
  "translate({x} {y}) rotate({if pass == :over { 0 } else { 90 }})"
}

// The shade where the lower strip ducks beneath the upper one.
view Dip(width: Width, at: Int, pass: Pass) {
  <rect
    class="dip"
    x={-half_breadth}
    y="-66"
    width={2.0 * half_breadth}
    height="132"
    transform={along_top_strip(width, at, pass)}
  />
}

// The raised part of the upper strip, which catches the light and browns first.
view Bump(width: Width, at: Int, pass: Pass) {
  <ellipse class="bump" rx="58" ry="35" transform={along_top_strip(width, at, pass)}/>
}

view Paints() {
  <defs>
    <linearGradient id="butter" x2="0" y2="1"><DoughStops/></linearGradient>
    <linearGradient id="spice" x2="0" y2="1"><DoughStops/></linearGradient>
    <linearGradient id="dip" x2="0" y2="1">
      <stop offset="0" stop-opacity="0"/>
      <stop offset="0.25" stop-opacity="0.55"/>
      <stop offset="0.75" stop-opacity="0.55"/>
      <stop offset="1" stop-opacity="0"/>
    </linearGradient>
    <radialGradient id="bump">
      <stop offset="0" stop-opacity="0.6"/>
      <stop offset="0.55" stop-opacity="0.3"/>
      <stop offset="1" stop-opacity="0"/>
    </radialGradient>
    <pattern id="flecks" width="131" height="67" patternUnits="userSpaceOnUse">
      <path d="M9 12h1M31 50h2M47 22l1 1M66 58h1M78 9l2 1M95 41h1M118 17l1 2M110 60h1M20 33h1M60 37h1"/>
    </pattern>
  </defs>
}

view DoughStops() {
  <stop class="edge" offset="0"/>
  <stop offset="0.2"/>
  <stop offset="0.75"/>
  <stop class="edge" offset="1"/>
}
