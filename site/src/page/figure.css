.figure dt { font-size: 0.72rem; white-space: nowrap; color: var(--faint-ink); }
.figure dd { margin: 0; font: 500 var(--figure-size, 1.35rem)/1.2 var(--font-heading); font-variant-numeric: tabular-nums; white-space: nowrap; }
