@import "stet/look";

@palette { color: #a8232f; gray: warm }

:root {
  --font-heading: "Iowan Old Style", "Palatino Linotype", Palatino, Georgia, "Liberation Serif", serif;
  --radius: 12px;
  --paper: #fdf6e6;
  --ink: #3a2212;
  --line: #e6d5b2;
}

body { margin: 0; background: var(--paper) }

.kitchen {
  display: grid;
  grid-template-columns: minmax(0, 1fr) clamp(21rem, 33vw, 28rem);
  height: 100dvh;
  color: var(--ink);
}

/* The table's top is planks of oak: a joint, and two widths of grain. */
.table {
  position: relative;
  overflow: hidden;
  background:
    radial-gradient(ellipse at 45% 40%, #ffd9a033, #1d0d0355 95%),
    repeating-linear-gradient(#0000 0 168px, #3b1d0966 168px 170px, #ffffff14 170px 172px),
    repeating-linear-gradient(179.4deg, #0000 0 9px, #4a250b12 11px, #0000 14px 23px, #ffe2b50d 26px, #0000 31px),
    repeating-linear-gradient(180.5deg, #0000 0 37px, #4a250b17 44px, #0000 53px),
    #a06c3f;
  user-select: none;
  -webkit-user-select: none;
}

.pressable {
  cursor: pointer;
  touch-action: none;
  user-select: none;
  -webkit-user-select: none;
  -webkit-touch-callout: none;
  -webkit-tap-highlight-color: transparent;
}

.sheet {
  z-index: 1;
  display: flex;
  flex-direction: column;
  gap: 0.9rem;
  padding: 1.4rem 1.6rem;
  overflow-y: auto;
  background: var(--paper);
  box-shadow: 0 0 28px #1d0d0377;
}

.sheet > * { flex-shrink: 0; margin-block: 0 }
.sheet > header { display: flex; align-items: center; justify-content: space-between }

h1 { margin: 0; color: #a8232f; font: 700 2rem/1.1 var(--font-heading); letter-spacing: -0.01em }
h1 em { font-weight: 400 }
h2 { font: 700 1.5rem/1.2 var(--font-heading) }

button.large { min-height: 3rem; font-size: 1.1rem }
.actions { display: flex; flex-wrap: wrap; gap: 0.3rem; justify-content: center }
.actions > .ghost { padding-inline: 0.55rem }

.tally { display: flex; border-block: 1px solid var(--line); padding-block: 0.6rem }
.tally > div { flex: 1; text-align: center }
.tally dt { color: var(--muted-foreground); font-size: 0.8rem }
.tally dd { margin: 0; font: 700 1.5rem var(--font-heading); font-variant-numeric: lining-nums tabular-nums }

.fruit-cherry { --flesh: #c4162f; --juice: #560512 }
.fruit-apple { --flesh: #b9c25a; --juice: #4d4a12 }
.fruit-blueberry { --flesh: #4a4fa8; --juice: #1c1140 }
.fruit-pumpkin { --flesh: #ef7d1a; --juice: #b8440a }
.fruit-rhubarb { --flesh: #ea5a7c; --juice: #8c1638 }
.fruit-blackberry { --flesh: #5d2266; --juice: #1e0722 }
.fruit-peach { --flesh: #ff9a4d; --juice: #b23a1c }
