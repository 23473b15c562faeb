.shadow { fill: #1d0d03; opacity: 0.3 }
.silicone { fill: #2f5563 }
.print { fill: none; stroke: #fff; stroke-opacity: 0.2; stroke-width: 2.5 }
.flour { fill: #fff; fill-opacity: 0.35 }

text { text-anchor: middle; dominant-baseline: central; font-weight: 700 }
.label text { fill: #fffd; font-size: 26px }
.label circle { fill: #a8232f; stroke: #fff; stroke-width: 2.5 }

.dot { fill: #fcefc9; stroke: #6d4220; stroke-width: 3 }
.bead { fill: #c4162f; stroke: #fff; stroke-width: 3 }
.aim circle { fill: none; stroke: #fff; stroke-width: 5 }
.aim rect { fill: #17262c; stroke: #fff; stroke-width: 2.5 }
.aim text { fill: #fff; font-size: 27px }
.aim.over rect { fill: #fff4d6 }
.aim.over text { fill: #3a2212 }
