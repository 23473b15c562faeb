// Draws a lattice. The rows are drawn over the uprights, and then a short piece of upright is drawn
// again wherever a row goes under.
import ./geometry { offset, outline, placement, spacing, whole_outline }
import ./lattice { Lattice, Pass, Strip, Width }
import ./shading { Bumps, Dips, Paints }
import ./timing

// While a row is sliding, `tip` says where its end is, and `aim` which way that's heading.
pub view Pastry(
  lattice: Lattice,
  tip: F64? = none,
  aim: Pass = :over,
  dropped: [Strip] = [],
  is_baked: Bool = false,
) {
  live width = lattice.width
  live sliding_row = lattice.row_of(lattice.passes.size)
  live uprights = List.filled_by(@width, column => Strip.upright(column))
  live rows = List.filled_by(min(@sliding_row + 1, @width), row => Strip.row(row))

  // A crossing is shaded once the tip is clear of it.
  live shaded_count = match tip {
    some(end) => @sliding_row * @width + (end + 0.4).to_int_clamped(0, @width)
    none => lattice.passes.size
  }

  <g class="pastry" transform="scale({geometry.scale(@width)})">
    <Paints is_baked={is_baked}/>
    <g class="shadows">
      for strip in @uprights + @rows key strip.label() {
        <Motion strip={strip} lag={lag_of(lattice, strip, tip)} dropped={dropped}>
          <path d={whole_outline(@width, strip)} transform={placement(@width, strip)}/>
        </Motion>
      }
    </g>
    for strip in @uprights key strip.label() {
      <Motion strip={strip} dropped={dropped}><WholeStrip width={@width} strip={strip}/></Motion>
    }
    <Dips lattice={lattice} pass={:over} count={@shaded_count} dropped={dropped}/>
    for strip in @rows key strip.label() {
      <Motion strip={strip} lag={lag_of(lattice, strip, tip)} dropped={dropped}>
        <WholeStrip width={@width} strip={strip}/>
      </Motion>
    }
    <Dips lattice={lattice} pass={:under} count={@shaded_count} dropped={dropped}/>
    for column, strip in @uprights key column {
      <Motion strip={strip} dropped={dropped}>
        for at in column..lattice.passes.size by @width {
          if lattice.passes[at] == :under { <Bridge lattice={lattice} at={at}/> }
        }
      </Motion>
    }
    if tip is not none and aim == :under { <Bridge lattice={lattice} at={lattice.passes.size}/> }
    <Bumps lattice={lattice} count={@shaded_count} dropped={dropped}/>
  </g>
}

// How far a strip is from its place, if it's the one that's sliding.
fn lag_of(lattice: Lattice, strip: Strip, tip: F64?) -> F64? {
  if strip != :row(lattice.row_of(lattice.passes.size)) { return none }
  offset(lattice.width, try tip) - geometry.reach(lattice.width, strip)
}

// Each layer's part of a strip goes in one of these, so that they all slide or tumble together.
// The outer group places it and the inner one is animated, since Chromium paints an SVG element
// without its `translate` while its `transform` is being animated.
view Motion(strip: Strip, lag: F64? = none, dropped: [Strip], children: view()) {
  live fall_start = if dropped.has(strip) { timing.fall_start_of(strip.position()) } else { 0 }

  <g class={if lag is none { "laid" } else { "sliding" }} style.translate="{lag else 0.0}px">
    <g
      class.dropped={dropped.has(strip)}
      class.twisting={strip.position() % 2 == 0}
      style.animation-delay="{@fall_start}ms"
    >
      children()
    </g>
  </g>
}

view WholeStrip(width: Width, strip: Strip) {
  <g class="strip" data-strip={strip.label()}>
    <Dough width={width} strip={strip} shape={whole_outline(width, strip)}/>
  </g>
}

// The piece of an upright that covers a row.
view Bridge(lattice: Lattice, at: Int) {
  live middle = offset(lattice.width, F64(lattice.row_of(at)))

  <g class="bridge" data-crossing={lattice.crossing_label(at)}>
    <Dough
      width={lattice.width}
      strip={:upright(lattice.column_of(at))}
      shape={outline(@middle - spacing / 2.0, @middle + spacing / 2.0)}
    />
  </g>
}

view Dough(width: Width, strip: Strip, shape: Str) {
  <g transform={placement(width, strip)}>
    <path class={if strip is :row(_) { "butter" } else { "spice" }} d={shape}/>
    <path class="flecks" d={shape}/>
  </g>
}
