@import "stet/look";

@palette { color: #a8232f; gray: warm }

:root {
  --font-heading: "Iowan Old Style", "Palatino Linotype", Palatino, Georgia, "Liberation Serif", serif;
  --radius: 12px;
  --paper: #fdf6e6;
  --ink: #3a2212;
  --line: #e6d5b2;
}

body { margin: 0; background: var(--paper) }

.kitchen {
  display: grid;
  grid-template-columns: minmax(0, 1fr) clamp(min(25rem, 54vw), 33vw, 28rem);
  height: 100dvh;
  color: var(--ink);
}

/* The table's top is planks of oak: a joint, and two widths of grain. */
.table {
  position: relative;
  overflow: hidden;
  background:
    radial-gradient(ellipse at 45% 40%, #ffd9a033, #1d0d0355 95%),
    repeating-linear-gradient(#0000 0 168px, #3b1d0966 168px 170px, #ffffff14 170px 172px),
    repeating-linear-gradient(179.4deg, #0000 0 9px, #4a250b12 11px, #0000 14px 23px, #ffe2b50d 26px, #0000 31px),
    repeating-linear-gradient(180.5deg, #0000 0 37px, #4a250b17 44px, #0000 53px),
    #a06c3f;
  user-select: none;
  -webkit-user-select: none;
}

.pressable {
  cursor: pointer;
  touch-action: none;
  user-select: none;
  -webkit-user-select: none;
  -webkit-touch-callout: none;
  -webkit-tap-highlight-color: transparent;
}

.sheet {
  --sheet-gap: 0.9rem;
  --sheet-margin: 1.6rem;
  --foot: 1.4rem;
  z-index: 1;
  display: flex;
  flex-direction: column;
  gap: var(--sheet-gap);
  padding: 1.4rem var(--sheet-margin) 0;
  overflow-y: auto;
  scroll-padding-bottom: var(--foot);
  background: var(--paper);
  box-shadow: 0 0 28px #1d0d0377;
}

.sheet > * { flex-shrink: 0; margin-block: 0 }
.sheet > header { display: flex; align-items: center; justify-content: space-between }

h1 { margin: 0; color: #a8232f; font: 700 2rem/1.1 var(--font-heading); letter-spacing: -0.01em }
h1 em { font-weight: 400 }
h2 { font: 700 1.5rem/1.2 var(--font-heading) }

/* If the sheet has to scroll, its main button stays in sight, just above "More below". */
button.large { position: sticky; bottom: calc(var(--foot) + 0.4rem); min-height: 3rem; box-shadow: 0 6px 8px 12px var(--paper); font-size: 1.1rem }

.actions { position: relative; display: flex; flex-wrap: wrap; gap: 0.3rem; justify-content: center }
.actions > .ghost { padding-inline: 0.55rem }

.tally { display: flex; border-block: 1px solid var(--line); padding-block: 0.6rem }
.tally > div { flex: 1; text-align: center }
.tally dt { color: var(--muted-foreground); font-size: 0.8rem }
.tally dd { margin: 0; font: 700 1.5rem var(--font-heading); font-variant-numeric: lining-nums tabular-nums }

.fruit-cherry { --flesh: #c4162f; --juice: #560512 }
.fruit-apple { --flesh: #b9c25a; --juice: #4d4a12 }
.fruit-blueberry { --flesh: #4a4fa8; --juice: #1c1140 }
.fruit-pumpkin { --flesh: #ef7d1a; --juice: #b8440a }
.fruit-rhubarb { --flesh: #ea5a7c; --juice: #8c1638 }
.fruit-blackberry { --flesh: #5d2266; --juice: #1e0722 }
.fruit-peach { --flesh: #ff9a4d; --juice: #b23a1c }

/* On an upright phone the table is on top, and the sheet scrolls beneath it. */
@media (orientation: portrait) {
  .kitchen { grid-template: min(100vw, 52dvh) minmax(0, 1fr) / minmax(0, 1fr) }
  .kitchen.choosing { grid-template-rows: min(100vw, 36dvh) minmax(0, 1fr) }
  .sheet { --sheet-margin: max(1rem, 50vw - 17rem) }
}

/* A small screen gives up some words, so that the button is in reach without scrolling. */
@media (orientation: portrait), (max-height: 620px) {
  .kitchen { --lesson-size: 4rem; --hold-width: min(20rem, 80vw); --hold-height: clamp(4.5rem, 12dvh, 9rem) }
  .kitchen:not(.choosing) .sheet > header, .keys { display: none }
  .sheet { --sheet-gap: 0.6rem; padding-top: 0.75rem }
  .lesson p { font-size: 0.85rem; line-height: 1.2 }
  .tally { padding-block: 0.25rem }
  .tally > div { display: flex; gap: 0.4rem; align-items: baseline; justify-content: center }
  .tally dd { font-size: 1.1rem; white-space: nowrap }
  h1 { font-size: 1.7rem }
  h2 { font-size: 1.15rem }
}

/* The sliding strip is the game, so it stays. The rest of the motion is only for show. */
@media (prefers-reduced-motion: reduce) {
  .kitchen * { animation-duration: 0s !important; transition-duration: 0s !important }
}
