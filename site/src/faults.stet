// Marks a baked pie: a ring round each mistake, and an outline where each dropped strip was.
import ./bake { Bake }
import ./geometry { placement, whole_outline }
import ./mat { Label }

pub view Faults(bake: Bake) {
  live lattice = bake.lattice
  live width = bake.lattice.width

  <g class="faults">
    <g transform="scale({geometry.scale(@width)})">
      for strip in bake.dropped key strip.label() {
        <path class="gap" d={whole_outline(@width, strip)} transform={placement(@width, strip)}/>
      }
      for at in bake.marking?.mistakes else [] {
        <g
          class="mistake"
          data-crossing={@lattice.crossing_label(at)}
          transform={geometry.to_crossing(@lattice, at)}
        >
          <circle class="halo" r="40"/>
          <circle r="40"/>
        </g>
      }
    </g>
    for strip in bake.dropped key strip.label() {
      <Label width={@width} strip={strip} is_tagged={true}/>
    }
  </g>
}
