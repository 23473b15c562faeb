.method { display: grid; gap: 0.8rem; color: var(--ink) }
.method > * { margin: 0 }
h2 { overflow-wrap: anywhere }

.steps { --swatch-size: min(10rem, 24vw); display: flex; flex-wrap: wrap; gap: 1rem; align-items: center; justify-content: space-between }

h2:focus { outline: none }

ol { margin: 0; padding-inline-start: 1.8em }
li { margin: 0; padding: 0.1rem 0.3rem }
li::marker { color: #a8232f; font-weight: 700 }

.actions { justify-content: end }

@media print { .actions { display: none } }
