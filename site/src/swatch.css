.swatch {
  flex: none;
  width: var(--swatch-size, 3.25rem);
  height: var(--swatch-size, 3.25rem);
  border: 3px solid var(--flesh);
  border-radius: 9px;
  background: var(--juice);
}

.over { fill: #fbdd96 }
.under { fill: #a65d25 }
