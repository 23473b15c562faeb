/* The rows are a plain butter dough and the uprights are spiced, so that the pattern shows. */
#butter { --dough: #fcefc9; --edge: #ead29b }
#spice { --dough: #bd8556; --edge: #9c663c }
#bump { --dough: #fffdf2 }
#dip { --dough: #5e2804 }

.baked #butter { --dough: #f9d88c; --edge: #dc9f45 }
.baked #spice { --dough: #a85a22; --edge: #743812 }
.baked #bump { --dough: #cf7618 }
.baked #dip { --dough: #6d2200 }

stop { stop-color: var(--dough); transition: stop-color var(--browning-time) ease-in-out }
stop.edge { stop-color: var(--edge) }

#flecks path { stroke: #fff; stroke-opacity: 0.55; stroke-width: 2.6; stroke-linecap: round }

.dip { fill: url(#dip) }
.bump { fill: url(#bump); opacity: 0.55 }
.dip, .bump { animation: settle 0.2s; pointer-events: none }

/* Shading stays until the strip that casts it falls. */
.gone { opacity: 0; transition: opacity 0.3s var(--fall-start) }

@keyframes settle { from { opacity: 0 } }
