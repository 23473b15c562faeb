.rosette { animation: pin 0.6s 0.5s backwards cubic-bezier(0.3, 1.6, 0.6, 1) }

.tail { fill: #1f4a9c; stroke: #14326d; stroke-width: 2 }
.pleat { fill: #2f66cf; stroke: #1a408a; stroke-width: 2 }
circle { fill: #fdf6e6; stroke: #f6b72e; stroke-width: 7 }
text { fill: #1f4a9c; font: italic 700 46px var(--font-heading); text-anchor: middle; dominant-baseline: central }

@keyframes pin { from { scale: 0; rotate: 40deg } }
