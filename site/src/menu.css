.intro { font-size: 0.98rem; line-height: 1.45 }

.recipes { display: grid; grid-template-columns: 1fr 1fr; gap: 0.5rem }
.design { margin-bottom: auto }
label { align-self: center }
.freestyle { grid-column: span 2 }
.recipe:not(.freestyle) { justify-content: start }

.recipe {
  --swatch-size: clamp(2.75rem, 4.2vw, 3.75rem);
  display: flex;
  gap: 0.55rem;
  align-items: center;
  min-width: 0;
  padding: 0.6rem 0.5rem;
  border: 2px solid var(--line);
  border-radius: 14px;
  text-align: start;
}

.recipe:hover { background: #fff }
.recipe[aria-pressed="true"] { border-color: #a8232f; background: #fff }
.recipe > span { display: grid; gap: 0.2rem }

strong { overflow-wrap: anywhere; font: 700 1.02rem/1.1 var(--font-heading) }
small { display: flex; gap: 0 0.4rem; flex-wrap: wrap; align-items: center; color: var(--muted-foreground); font-size: 0.78rem }
.danger { margin: 0; font-size: 0.9rem; text-align: center; outline: none }
