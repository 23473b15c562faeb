/* The rows are a plain butter dough and the uprights are spiced, so that the pattern shows. */
#butter { --dough: #fcefc9; --edge: #ead29b }
#spice { --dough: #c9976a; --edge: #ab774c }
#bump { --dough: #fffdf2 }
#dip { --dough: #5e2804 }

.baked #butter { --dough: #f9d88c; --edge: #dc9f45 }
.baked #spice { --dough: #b56a2c; --edge: #7f4016 }
.baked #bump { --dough: #cf7618 }
.baked #dip { --dough: #6d2200 }

stop { stop-color: var(--dough); transition: stop-color 2.4s ease-in-out }
stop.edge { stop-color: var(--edge) }

.butter { fill: url(#butter) }
.spice { fill: url(#spice) }
.dip { fill: url(#dip) }
.bump { fill: url(#bump); opacity: 0.7 }
.flecks { fill: url(#flecks) }

#flecks path { stroke: #fff; stroke-opacity: 0.55; stroke-width: 2.6; stroke-linecap: round }

.shadows { fill: #140602; opacity: 0.38; transform: translate(5px, 8px) }

/* A row glides in from the left, and after its last crossing it runs on to its place. */
.sliding { animation: arrive 0.6s ease-out }
.laid { transition: translate 0.7s ease-out }
.dip, .bump { animation: settle 0.2s }

@keyframes arrive { from { transform: translateX(-600px); opacity: 0 } }
@keyframes settle { from { opacity: 0 } }
