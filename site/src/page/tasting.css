#verdict { margin: 0; font: 500 1.65rem/1.15 var(--font-heading); }
.remark { min-height: 3em; margin: 0.3rem 0 0; color: var(--faint-ink); }

/* These match the colors in drawing/palette.stet. */
.flavor-sour { --flavor: #e8ee3c; }
.flavor-sweet { --flavor: #ff7438; }
.flavor-bitter { --flavor: #7c44e8; }

.flavor { display: flex; flex-wrap: wrap; justify-content: space-between; align-items: baseline; margin-bottom: 0.5rem; }
.flavor strong { color: color-mix(in srgb, var(--flavor) 65%, white); }
.flavor small { font-size: 0.72rem; font-variant-numeric: tabular-nums; color: var(--faint-ink); }
.flavor-bar { display: flex; width: 100%; height: 0.55rem; overflow: hidden; border-radius: 1rem; }
.in-grounds { background: #5e3a22; }
.in-water { background: repeating-linear-gradient(120deg, var(--flavor) 0 2px, #2c6272 2px 5px); }
.in-cup { background: var(--flavor); }

.figures { display: grid; grid-template-columns: 1fr 1.3fr 1fr; gap: 0.6rem 0.4rem; margin: 0; }

.counter ol { margin: 0; padding: 0; list-style: none; }
.counter li { display: grid; margin: 0 0 0.3rem; line-height: 1.25; }
.counter small { font-size: 0.8rem; font-variant-numeric: tabular-nums; color: var(--faint-ink); }
