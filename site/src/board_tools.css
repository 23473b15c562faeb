.hint { color: var(--muted-foreground); font-size: 0.85rem; text-align: center }

/* Whether it holds stays in sight, however far the sheet is scrolled. */
.forecast {
  position: sticky;
  top: 0;
  z-index: 1;
  padding: 0.45rem 0.7rem;
  border-radius: 10px;
  background: #e2efcf;
  box-shadow: 0 -8px 0 8px var(--paper);
  color: #27500f;
  text-align: center;
}

.forecast.loose { background: #fbdfdb; color: #8f0016 }
.forecast p { margin: 0; font-weight: 600; line-height: 1.3 }
.forecast .mends { font-weight: 400 }

.tools { display: flex; flex-wrap: wrap; gap: 0.4rem }
/* These two keep their places, whether or not Make it hold is offered. */
.tools > * { flex: none; width: auto }
/* Its words wrap before it does, since on the next line it could come under a finger that's tapping Undo. */
.tools > .primary { flex: 1 0 min-content; padding-inline: 0.2rem; line-height: 1.1; white-space: normal }

/* Mirror redraws half the board, so a tap beside it mustn't work it. */
label { align-self: start; min-height: 24px }

form { display: grid; grid-template-columns: minmax(0, 1fr) auto; gap: 0.2rem 0.4rem; max-width: none }
form > * { margin: 0 }

/* Save's answer is scrolled clear of "More below". If it meets the forecast, it goes in front. */
#saving { z-index: 1; grid-column: span 2; scroll-margin-bottom: 0.2rem; background: var(--paper); font-size: 0.9rem; line-height: 1.3 }

.actions { margin-top: auto }

@media (orientation: portrait), (max-height: 620px) { h2 { display: none } }
