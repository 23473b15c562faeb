.butter { fill: url(#butter) }
.spice { fill: url(#spice) }
.flecks { fill: url(#flecks) }

.shadows { fill: #140602; opacity: 0.38; translate: var(--height, 5px 8px); transition: translate var(--lift-time) var(--lift-delay, 0s) }

/* A row glides in from the left, and after its last crossing it runs on to its place. */
.sliding > g { animation: arrive 0.6s ease-out }
.laid { transition: translate 0.7s ease-out }

.dropped { --twist: 16deg; animation: drop var(--fall-time) ease-in both }
.dropped.twisting { --twist: -13deg }

@keyframes arrive { from { transform: translateX(-600px); opacity: 0 } }
@keyframes drop {
  65% { opacity: 1 }
  to { transform: translateY(620px) rotate(var(--twist)) scale(0.75); opacity: 0 }
}
