// The blue ribbon that's pinned to a flawless pie.
pub view Rosette() {
  <g transform="translate(352 300) rotate(-12)">
    <g class="rosette">
      <path class="tail" d="M-8 0l-58 150 40-10 24 34 40-160z"/>
      <path class="tail" d="M8 0l62 146-42-8-22 36-44-160z"/>
      for i in 0..16 {
        <ellipse class="pleat" cy="-58" rx="17" ry="24" transform="rotate({F64(i) * 22.5})"/>
      }
      <circle r="50"/>
      <text>"1st"</text>
    </g>
  </g>
}
