.more-below, .sheet-end { z-index: 2; height: var(--foot); margin-inline: calc(-1 * var(--sheet-margin)) }

.more-below {
  position: sticky;
  bottom: 0;
  display: flex;
  gap: 0.3rem;
  align-items: center;
  justify-content: center;
  margin-top: calc(3px - var(--sheet-gap));
  background: var(--line);
  font-size: 0.85rem;
  font-weight: 600;
  cursor: pointer;
}

.sheet-end { position: relative; margin-top: calc(-1 * (var(--foot) + var(--sheet-gap))); background: var(--sheet-color, var(--paper)) }

@media print { .more-below, .sheet-end { display: none } }
