.shadow { fill: #1d0d03; opacity: 0.3 }
.enamel { fill: url(#glaze); stroke: #2b4a73; stroke-width: 7 }
.shell { fill: #e9cd92 }
.filling { fill: var(--juice) }
.fruit { fill: url(#fruit) }

.shine { stop-color: color-mix(in srgb, var(--flesh), white 35%) }
.flesh { stop-color: var(--flesh) }
.juice { stop-color: color-mix(in srgb, var(--flesh), var(--juice) 70%) }

.seam { fill: none; stroke: #c9a768; stroke-width: 56; transition: stroke var(--browning-time) ease-in-out }
.crimp { fill: url(#crimp) }

#crimp stop { transition: stop-color var(--browning-time) ease-in-out }
.crown { stop-color: #fff7dd }
.side { stop-color: #f8e7b9 }
.crease { stop-color: #d9bc80 }
.baked .seam { stroke: #8f4d17 }
.baked .crown { stop-color: #fbdd96 }
.baked .side { stop-color: #eab45c }
.baked .crease { stop-color: #b56a24 }

.fresh .seam { animation: press-on 0.6s }
.fresh .crimp { animation: press-on var(--crimp-time) backwards }

/* The steam dies down as the pie cools, so an idle page has nothing to redraw. */
.steam ellipse { fill: url(#vapor); opacity: 0; animation: rise 3.5s ease-out 3; pointer-events: none }

@keyframes press-on { from { opacity: 0 } }
@keyframes rise { 35% { opacity: 1 } to { translate: 50px -260px } }
