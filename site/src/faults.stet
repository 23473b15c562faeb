// Marks a baked pie: a ring round each mistake, a line above a slip, and an outline where each
// dropped strip was.
import ./bake { Bake }
import ./geometry { line_above, placement, whole_outline }
import ./mat { Label }

pub view Faults(bake: Bake) {
  live lattice = bake.lattice
  live width = bake.lattice.width

  <g class="faults">
    <g transform="scale({geometry.scale(@width)})">
      for strip in bake.dropped key strip.label() {
        <path class="gap" d={whole_outline(@width, strip)} transform={placement(@width, strip)}/>
      }
      if bake.marking?.reading.slip is some(slip) {
        <g class="slip">
          <path class="halo" d={line_above(@width, slip.row)}/>
          <path d={line_above(@width, slip.row)}/>
        </g>
      }
      for at in bake.marking?.mistakes else [] {
        <g
          class="mistake"
          data-crossing={@lattice.crossing_label(at)}
          transform={geometry.to_crossing(@lattice, at)}
        >
          <circle class="halo" r="40"/>
          <circle r="40"/>
        </g>
      }
    </g>
    for strip in bake.dropped key strip.label() {
      <Label width={@width} strip={strip} is_tagged={true}/>
    }
  </g>
}
