svg { width: 100%; height: 100%; overflow: visible }

.banner {
  position: absolute;
  bottom: 4%;
  left: 50%;
  translate: -50%;
  margin: 0;
  padding: 0.5em 1.2em;
  border-radius: 2em;
  background: var(--card);
  box-shadow: 0 4px 18px #0006;
  font: italic 600 clamp(0.9rem, 2vw, 1.25rem) var(--font-heading);
  white-space: nowrap;
}

.sample { animation: serve 0.5s ease-out }

@keyframes serve { from { opacity: 0; rotate: -12deg; scale: 0.94 } }

.mat-place, .pie-place { transition: translate var(--carry-time) ease-in-out, opacity 0.4s 0.6s }
.pie-place { translate: 970px }
:is(.carrying, .on-pie) .mat-place { translate: -1200px; opacity: 0 }
:is(.carrying, .on-pie) .pie-place { translate: 0 }

.lattice-place { transition: scale var(--lift-time) var(--lift-delay, 0s) }
:is(.lifting, .carrying) .lattice-place { --lift-delay: var(--lift-start); --height: 34px 56px; scale: 1.1 }

.oven {
  position: absolute;
  inset: 0;
  background: radial-gradient(circle closest-side, #ff9d1412 55%, #f0600c40 88%, #8a1c00cc 108%, #240500f2 150%);
  opacity: 0;
  pointer-events: none;
  transition: opacity 0.7s;
}

.oven.hot { opacity: 1 }
