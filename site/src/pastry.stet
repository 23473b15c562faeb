// Draws a lattice. The rows are drawn over the uprights, and then a short piece of upright is drawn
// again wherever a row goes under. The shapes' colors are in pastry.css.
import ./geometry { half_breadth, offset, outline, placement, spacing, whole_outline }
import ./lattice { Lattice, Pass, Strip, Width }

// While a row is sliding, `tip` says where its end is, and `aim` which way that's heading.
pub view Pastry(lattice: Lattice, tip: F64? = none, aim: Pass = :over, is_baked: Bool = false) {
  live width = lattice.width
  live made = lattice.passes.size
  live sliding_row = lattice.row_of(@made)
  live row_count = min(@sliding_row + 1, @width)

  // A crossing is shaded once the tip is clear of it.
  live shaded = if tip is some(end) {
    @sliding_row * @width + (end + 0.4).to_int_clamped(0, @width)
  } else {
    @made
  }

  <g class="pastry" class.baked={is_baked} transform="scale({geometry.scale(@width)})">
    <Paints/>
    <g class="shadows">
      for column in 0..@width {
        <Shadow width={@width} strip={:upright(column)} tip={none}/>
      }
      for row in 0..@row_count {
        <Shadow
          width={@width}
          strip={:row(row)}
          tip={if row == @sliding_row { tip } else { none }}
        />
      }
    </g>
    for column in 0..@width {
      <WholeStrip width={@width} strip={:upright(column)} tip={none}/>
    }
    for at, pass in lattice.passes key at {
      if pass == :over and at < @shaded { <Dip width={@width} at={at} pass={pass}/> }
    }
    for row in 0..@row_count {
      <WholeStrip
        width={@width}
        strip={:row(row)}
        tip={if row == @sliding_row { tip } else { none }}
      />
    }
    for at, pass in lattice.passes key at {
      if pass == :under and at < @shaded { <Dip width={@width} at={at} pass={pass}/> }
      if pass == :under { <Bridge width={@width} at={at}/> }
    }
    if tip is not none and aim == :under {
      <g class="undecided"><Bridge width={@width} at={@made}/></g>
    }
    for at, pass in lattice.passes key at {
      if at < @shaded { <Bump width={@width} at={at} pass={pass}/> }
    }
  </g>
}

// Holds a sliding row back, so that its end is at `tip`.
view Slide(width: Width, strip: Strip, tip: F64?, children: view()) {
  live lag = if tip is some(end) { offset(width, end) - geometry.reach(width, strip) } else { 0.0 }

  <g class={if tip is none { "laid" } else { "sliding" }} style.translate="{@lag}px">
    children()
  </g>
}

view Shadow(width: Width, strip: Strip, tip: F64?) {
  <Slide width={width} strip={strip} tip={tip}>
    <path d={whole_outline(width, strip)} transform={placement(width, strip)}/>
  </Slide>
}

view WholeStrip(width: Width, strip: Strip, tip: F64?) {
  <g class="strip" data-strip={strip.label()}>
    <Slide width={width} strip={strip} tip={tip}>
      <Dough width={width} strip={strip} shape={whole_outline(width, strip)}/>
    </Slide>
  </g>
}

// The piece of an upright that covers a row.
view Bridge(width: Width, at: Int) {
  live middle = offset(width, F64(at / width))

  <g
    class="bridge"
    data-crossing="{Strip.upright(at % width).label()}{Strip.row(at / width).label()}"
  >
    <Dough
      width={width}
      strip={:upright(at % width)}
      shape={outline(@middle - spacing / 2.0, @middle + spacing / 2.0)}
    />
  </g>
}

view Dough(width: Width, strip: Strip, shape: Str) {
  <g transform={placement(width, strip)}>
    <path class={if strip is :row(_) { "butter" } else { "spice" }} d={shape}/>
    <path class="flecks" d={shape}/>
  </g>
}

// This moves to a crossing, and turns so that the strip on top runs along the x axis.
fn along_top_strip(width: Width, at: Int, pass: Pass) -> Text {
  x = offset(width, F64(at % width))
  y = offset(width, F64(at / width))
  "translate({x} {y}) rotate({if pass == :over { 0 } else { 90 }})"
}

// The shade where the lower strip ducks beneath the upper one.
view Dip(width: Width, at: Int, pass: Pass) {
  <rect
    class="dip"
    x={-half_breadth}
    y="-60"
    width={2.0 * half_breadth}
    height="120"
    transform={along_top_strip(width, at, pass)}
  />
}

// The raised part of the upper strip, which catches the light and browns first.
view Bump(width: Width, at: Int, pass: Pass) {
  <ellipse class="bump" rx="58" ry="35" transform={along_top_strip(width, at, pass)}/>
}

view Paints() {
  <defs>
    <linearGradient id="butter" x2="0" y2="1"><DoughStops/></linearGradient>
    <linearGradient id="spice" x2="0" y2="1"><DoughStops/></linearGradient>
    <linearGradient id="dip" x2="0" y2="1">
      <stop offset="0" stop-opacity="0"/>
      <stop offset="0.2" stop-opacity="0.5"/>
      <stop offset="0.8" stop-opacity="0.5"/>
      <stop offset="1" stop-opacity="0"/>
    </linearGradient>
    <radialGradient id="bump">
      <stop offset="0" stop-opacity="0.6"/>
      <stop offset="0.55" stop-opacity="0.3"/>
      <stop offset="1" stop-opacity="0"/>
    </radialGradient>
    <pattern id="flecks" width="131" height="67" patternUnits="userSpaceOnUse">
      <path d="M9 12h1M31 50h2M47 22l1 1M66 58h1M78 9l2 1M95 41h1M118 17l1 2M110 60h1M20 33h1M60 37h1"/>
    </pattern>
  </defs>
}

view DoughStops() {
  <stop class="edge" offset="0"/>
  <stop offset="0.2"/>
  <stop offset="0.75"/>
  <stop class="edge" offset="1"/>
}
