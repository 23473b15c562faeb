.table { display: grid; place-items: center; container-type: size }

.board {
  --side: min(100cqmin - 0.25rem, max(22rem, 92cqmin));
  position: relative;
  display: grid;
  width: var(--side);
  height: var(--side);
  padding: 0 1.5cqmin 1.5cqmin 0;
  border-radius: 3cqmin;
  background: #2f5563;
  box-shadow: 0.5cqmin 1cqmin 0 #1d0d034d;
  touch-action: manipulation;
  forced-color-adjust: none; /* It's a picture drawn in backgrounds, which a high-contrast theme would wipe. */
}

[role="row"] { display: contents }
[role="row"] > * { display: grid; min-width: 0; min-height: 0 }

.tag { place-content: center; color: #fffd; font-size: max(12px, 2.6cqmin); line-height: 1.5 }
.tag b { min-width: 1.5em; border-radius: 1em; text-align: center }
.loose b { background: #d0122d; color: #fff; box-shadow: 0 0 0 1.5px #fff }

/* The row is the ::before, and the upright the ::after. They have the doughs' colors. */
.crossing { position: relative; isolation: isolate; min-height: 0; border: 0; border-radius: 0; overflow: hidden }
.crossing::before, .crossing::after { content: ""; position: absolute }
.crossing::before { inset: 15% 0; background: var(--row-hatch, none), linear-gradient(#ead29b, #fcefc9 25% 75%, #ead29b) }
.crossing::after { inset: 0 15%; background: var(--upright-hatch, none), linear-gradient(90deg, #9c663c, #bd8556 25% 75%, #9c663c) }
.over::before { z-index: 1 }
.over::before, .under::after { box-shadow: 0 0 0.7cqmin #140602b3 }

/* A strip that would drop is hatched from end to end, and its tag is red. */
.loose-row { --row-hatch: repeating-linear-gradient(90deg, #0000 0 4%, #d0122d99 4% 8.5%, #0000 8.5% 12.5%) }
.loose-upright { --upright-hatch: repeating-linear-gradient(#0000 0 4%, #8f0016b3 4% 8.5%, #0000 8.5% 12.5%) }

.ringed .ring { position: absolute; inset: 11%; z-index: 2; border: max(2.5px, 0.7cqmin) solid #1f7a1f; border-radius: 50%; box-shadow: 0 0 0 2px #fff, inset 0 0 0 1px #fff }

/* It's in the middle of the crossings, leaving out their tags, and a tap goes through it. */
.fold { position: absolute; grid-area: 2 / 2 / -1 / -1; inset: 0 calc(50% - 1px); z-index: 2; background: repeating-linear-gradient(#fffb 0 6px, #17262c80 6px 12px); pointer-events: none }

.crossing:focus-visible { z-index: 1; outline: 3px solid #fff; outline-offset: 0; box-shadow: 0 0 0 6px #17262c }
@media (hover: hover) { .crossing:hover { filter: brightness(1.12) } }
