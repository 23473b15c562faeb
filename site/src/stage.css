svg { width: 100%; height: 100%; overflow: visible }

.banner {
  position: absolute;
  bottom: 4%;
  left: 50%;
  translate: -50%;
  margin: 0;
  padding: 0.5em 1.2em;
  border-radius: 2em;
  background: var(--card);
  box-shadow: 0 4px 18px #0006;
  font: italic 600 clamp(0.9rem, 2vw, 1.25rem) var(--font-heading);
  white-space: nowrap;
}

.sample { animation: serve 0.5s ease-out }

@keyframes serve { from { opacity: 0; rotate: -12deg; scale: 0.94 } }
