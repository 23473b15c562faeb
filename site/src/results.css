.outcome { display: grid; gap: 0.8rem; margin-block: auto; text-align: center }
.outcome > * { margin: 0 }

h2 { overflow-wrap: anywhere }
h3 { font: italic 700 2rem/1.1 var(--font-heading) }
.progress { font: italic 1.6rem var(--font-heading) }
.muted { font-size: 0.85rem }
label { align-self: center }
