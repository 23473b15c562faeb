.kitchen-card {
  --sheet-gap: 0.8rem;
  --sheet-margin: 1.5rem;
  --sheet-color: var(--card);
  padding: var(--sheet-margin) var(--sheet-margin) 0;
  background: var(--sheet-color);
}

.method { display: flex; flex-direction: column; gap: var(--sheet-gap); color: var(--ink) }
.method > * { margin: 0 }
h2 { overflow-wrap: anywhere }

.steps { --swatch-size: min(10rem, 24vw); display: flex; flex-wrap: wrap; gap: 1rem; align-items: center; justify-content: space-between }

h2:focus { outline: none }

ol { margin: 0; padding-inline-start: 1.8em }
li { margin: 0; padding: 0.1rem 0.3rem }
li::marker { color: #a8232f; font-weight: 700 }

.actions { justify-content: end }

@media print { .actions { display: none } }
