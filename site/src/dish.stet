// Draws the pie that a lattice goes on. The fruits' colors are in style.css.
import ./recipe { Classic }
import ./timing

const fruit_count = 170
pub const crimp_count = 52

// Seeds that are this many degrees apart fill a circle evenly, as a sunflower's do.
const golden_angle = 137.508

// Each fruit is cut its own way.
table piece_of(classic: Classic) -> Str {
  :cherry          => "M-25 0a25 24 0 1 0 50 0a25 24 0 1 0-50 0"
  :blueberry       => "M-21 0a21 21 0 1 0 42 0a21 21 0 1 0-42 0"
  :blackberry      => "M-13-16a11 11 0 0 1 20-3a11 11 0 0 1 14 15a11 11 0 0 1-5 19a11 11 0 0 1-20 4a11 11 0 0 1-15-14a12 12 0 0 1 6-21"
  :apple or :peach => "M-46 12Q0-50 46 12Q0 22-46 12"
  :rhubarb         => "M-24-16h48q7 16 0 32h-48q-7-16 0-32"
  :pumpkin         => "M-40 0q40-30 80 0q-40-8-80 0"
}

pub view Dish(classic: Classic) {
  <g class="dish fruit-{classic.name}">
    <defs>
      <radialGradient id="fruit" cx="0.4" cy="0.35" r="0.7">
        <stop class="shine" offset="0"/>
        <stop class="flesh" offset="0.35"/>
        <stop class="juice" offset="1"/>
      </radialGradient>
      <radialGradient id="glaze">
        <stop offset="0.86" stop-color="#b9b4a6"/>
        <stop offset="0.95" stop-color="#fffdf7"/>
        <stop offset="1" stop-color="#e6e1d3"/>
      </radialGradient>
    </defs>
    <circle class="shadow" cx="10" cy="16" r="458"/>
    <circle class="enamel" r="452"/>
    <circle class="shell" r="412"/>
    <circle class="filling" r="384"/>
    for i in 0..fruit_count {
      distance = 362.0 * (F64(fruit_count - i) / F64(fruit_count)).sqrt()
      <path
        class="fruit"
        d={piece_of(classic)}
        transform="rotate({F64(i) * golden_angle}) translate({distance}) rotate({i * 67})"
      />
    }
  </g>
}

// A rope of pastry that seals the strips' ends to the dish. A fresh one is crimped as it appears.
pub view Rim(is_baked: Bool, is_fresh: Bool = false) {
  <g class="rim" class.baked={is_baked} class.fresh={is_fresh}>
    <defs>
      <radialGradient id="crimp">
        <stop class="crown" offset="0.15"/>
        <stop class="side" offset="0.7"/>
        <stop class="crease" offset="1"/>
      </radialGradient>
    </defs>
    <circle class="seam" r="400"/>
    for i in 0..crimp_count {
      <ellipse
        class="crimp"
        rx="44"
        ry="21"
        style.animation-delay="{timing.crimp_start_of(i)}ms"
        transform="rotate({F64(i) * 360.0 / F64(crimp_count)}) translate(0 -400) rotate(42)"
      />
    }
  </g>
}

pub view Steam() {
  <g class="steam">
    <defs>
      <radialGradient id="vapor">
        <stop offset="0" stop-color="#fff" stop-opacity="0.3"/>
        <stop offset="1" stop-color="#fff" stop-opacity="0"/>
      </radialGradient>
    </defs>
    for i in 0..5 {
      <ellipse
        cx={i * 110 - 220}
        cy={i * 170 % 300 - 120}
        rx="75"
        ry="150"
        style.animation-delay="{i * 700}ms"
      />
    }
  </g>
}
