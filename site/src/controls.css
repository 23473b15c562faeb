.lesson { --swatch-size: var(--lesson-size, 7rem); display: flex; gap: 1rem; align-items: center }
.lesson h2, .lesson p { margin: 0.2rem 0 }

/* A design has no rule to go by, so its picture has to be read a crossing at a time. */
.own { --swatch-size: calc(1.45 * var(--lesson-size, 7rem)) }
.own > div { min-width: 0 }
.own h2 { overflow: hidden; text-overflow: ellipsis; white-space: nowrap }

.hold { align-self: center; max-width: 100%; margin-block: auto; border-radius: 50% }

/* The button has the color of the dough that it would leave on top. */
#hold {
  display: grid;
  place-content: center;
  width: var(--hold-width, min(13rem, 25dvh));
  max-width: 100%;
  height: var(--hold-height, min(13rem, 25dvh));
  border-radius: 7rem;
  background: radial-gradient(circle at 50% 30%, #a66a37, #7d4620);
  box-shadow: 0 9px 0 #522a10, 0 16px 22px #0004;
  color: #fff;
  text-align: center;
}

#hold[aria-pressed="true"] {
  translate: 0 7px;
  background: radial-gradient(circle at 50% 30%, #fff3cf, #f3cf7f);
  box-shadow: 0 2px 0 #b98a35, 0 4px 8px #0004;
  color: #3a2212;
}

#hold:focus-visible { outline: 2px dashed #7d462066; outline-offset: 10px }
#hold strong { font: 700 clamp(1.8rem, 5dvh, 2.6rem)/1.1 var(--font-heading) }
#hold small { color: inherit; font-size: 0.9rem }

.keys { color: var(--muted-foreground); font-size: 0.85rem; text-align: center }
