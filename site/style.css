@import "stet/look";

@palette { color: #e59a5c; gray: warm }

:root {
  --font-heading: "Iowan Old Style", Palatino, Georgia, serif;
  --radius: 10px;
  --ink: #f3eadb;
  --faint-ink: #adc1be;
  --shade: rgb(3 14 17 / 0.55);
}

body { margin: 0; background: #0b1d21; }

/* On a phone, the picture is at the top and the panels follow it. */
main {
  display: grid;
  grid-template: "heading" auto "stage" min(68svh, 122vw) "weighing" auto "judgment" auto "controls" auto "tasting" auto / minmax(0, 1fr);
  color: var(--ink);
  background: #0b1d21;
}

canvas {
  grid-area: stage;
  width: 100%;
  height: 100%;
  min-height: 0;
  outline: none;
  cursor: crosshair;
  touch-action: none;
  user-select: none;
}

#stage { grid-area: stage; display: grid; place-items: center; pointer-events: none; }
hgroup { grid-area: heading; padding: 0.6rem 1.25rem 0.3rem; }
.brewing { display: contents; }
.weighing { grid-area: weighing; display: flex; flex-wrap: wrap; align-items: center; gap: 0.5rem; padding: 0.5rem 1.25rem 0; }
.scale { flex: 1 0 11.75rem; display: grid; grid-template-columns: repeat(4, minmax(0, 1fr)); margin: 0; --figure-size: 1rem; }
.mid-pour { flex: 1 0 9.5rem; display: flex; gap: 0.25rem; }

/* Without `touch-action`, a second finger here could be taken for a pinch, which cancels the pour. */
.mid-pour button { flex: 1; min-width: 0; height: 2.75rem; padding: 0; border: 1px solid transparent; font-size: 0.72rem; line-height: 1.1; white-space: normal; touch-action: none; user-select: none; }
.mid-pour button:not([aria-disabled="true"]) { border-color: #e59a5c; }

.controls { grid-area: controls; padding: 0.5rem 1.25rem 1rem; --gap: 1rem; }
.judgment { grid-area: judgment; padding: 0.75rem 1.25rem 0.3rem; pointer-events: none; }
.tasting { grid-area: tasting; padding: 0.75rem 1.25rem 1rem; --gap: 1rem; }

/* This stands in for the picture's focus ring, which would go round the whole window. */
#keys {
  display: none;
  position: relative;
  top: calc(20% - 0.5rem);
  justify-self: start;
  width: 5.6rem;
  margin: 0 0.25rem;
  padding: 0.3rem 0.1rem;
  border: 2px solid var(--faint-ink);
  border-radius: var(--radius);
  font-size: 0.72rem;
  line-height: 1.25;
  text-align: center;
  background: var(--shade);
}

@media not (pointer: coarse) {
  canvas:focus-visible ~ #stage #keys { display: block; }
}

.tags, .cup-numbers, .under-cone, .marks { grid-area: stage; position: relative; margin: 0; padding: 0; list-style: none; pointer-events: none; }
.tags li { position: absolute; display: grid; margin: 0; translate: -50%; text-align: center; font-size: min(clamp(0.65rem, 1.7vmin, 1rem), 2.8vw); line-height: 1.05; }
.cup-numbers li { position: absolute; margin: 0; line-height: 1.05; translate: -50% -100%; font-size: min(clamp(0.65rem, 1.7vmin, 1rem), var(--apart) / 3); white-space: nowrap; }
.under-cone { container-type: size; }
.under-cone strong { position: absolute; translate: -50%; font-size: min(clamp(0.75rem, 2.2vmin, 1.2rem), 4cqh); font-weight: 600; line-height: 1.05; white-space: nowrap; }

/* The first two cups stand side by side, so in a small picture their tags move apart. */
.tags { --room: calc(var(--apart) / 2 - 1.5px); }
.tags li:nth-child(1) { translate: max(-50%, -1 * var(--room)); }
.tags li:nth-child(2) { translate: min(-50%, var(--room) - 100%); }

.tags strong { font-weight: 600; text-transform: capitalize; }
.tags small { font-size: 0.85em; color: var(--ink); }

/* A number is never taller than the gap between two marks. Its dark edge shows it on any coffee. */
.marks { container-type: size; --edge: #0b1d21; }

.marks li {
  position: absolute;
  margin: 0 0 0 0.15em;
  translate: 0 -50%;
  font-size: min(max(0.7rem, var(--apart) * 0.45), var(--apart));
  font-weight: 600;
  line-height: 0.9;
  white-space: nowrap;
  color: white;
  text-shadow:
    1px 0 1px var(--edge), -1px 0 1px var(--edge), 0 1px 1px var(--edge), 0 -1px 1px var(--edge),
    1px 1px var(--edge), -1px 1px var(--edge), 1px -1px var(--edge), -1px -1px var(--edge);
}

h1 { font-size: 1.6rem; font-weight: 500; line-height: 1.1; }

/* The hints share one cell, which is as tall as the longest of them. */
.hints { display: grid; min-height: 3em; margin-top: 0.5rem; color: var(--faint-ink); }
.hints p { grid-area: 1 / 1; margin: 0; }

h2 {
  margin: 0 0 0.4rem;
  font: 600 0.7rem var(--font-sans);
  letter-spacing: 0.12em;
  text-transform: uppercase;
  color: var(--faint-ink);
}

.segmented { display: flex; width: 100%; background: var(--shade); }
.segmented button { flex: 1; }
.controls .primary { width: 100%; }
.recipes { display: flex; flex-wrap: wrap; justify-content: space-between; }
.recipes button { justify-content: start; }
.controls [aria-pressed="true"] { color: var(--ink); background: rgb(190 230 230 / 0.16); }

[role="tab"] { flex: 1; justify-content: center; }

.legend {
  display: flex;
  justify-content: space-between;
  margin-top: 0.7rem;
  padding: 0.7rem 0 0;
  background: linear-gradient(to right, var(--ramp)) top / 100% 0.45rem no-repeat;
}

.legend small { margin: 0; font-size: 0.72rem; color: var(--faint-ink); }
.legend-water { --ramp: #9a5f34 15%, #3c1f12 45%, #6a4c40 70%, #e4dcd2; }
.legend-flavor { --ramp: #e8ee3c, #ff7438 28%, #7c44e8 55% 65%, #e4dcd2; }
.legend-map { --ramp: #d9a05e 15%, #d5e6a8 22%, #38b5a6 48%, #1f62b8 75%, #1a1a66; }

.key { margin-top: 0.6rem; font-size: 0.72rem; color: var(--faint-ink); }
.key p { margin: 0; }
.key ul { display: flex; flex-wrap: wrap; justify-content: space-between; margin: 0; padding: 0; list-style: none; }
.key li { display: flex; align-items: center; gap: 0.25rem; margin: 0; }
.key span { width: 0.65rem; height: 0.65rem; border-radius: 50%; }

/* In a wide window, the picture fills it and the panels lie over its sides. */
@media (min-width: 800px) and (min-height: 480px) and (min-aspect-ratio: 6/5) {
  main {
    --panel: clamp(15rem, 22vw, 21rem);
    height: 100dvh;

    /* The third row grows for a tall verdict, or the heading's would, and push the buttons down. */
    grid-template:
      "heading stage judgment" auto
      "controls stage judgment" max(0px, 55dvh - 19rem)
      "controls stage judgment" auto
      "controls stage tasting" minmax(0, 1fr)
      / var(--panel) minmax(0, 1fr) var(--panel);
  }

  canvas, .tags, .cup-numbers, .under-cone, .marks { grid-area: 1 / 1 / -1 / -1; }
  hgroup { padding-top: 3.5vh; pointer-events: none; }
  h1 { font-size: clamp(1.4rem, 4.6vh, 2.6rem); }
  .hints { min-height: 4.5em; }
  .recipes { flex-direction: column; }
  .judgment { align-self: end; }
  .scale { --figure-size: clamp(1.05rem, 1.5vw, 1.35rem); }
  .tasting { align-self: start; max-height: 100%; overflow-y: auto; }

  /* The scale is on the left, where the kettle never goes, and stays put while the rest scrolls. */
  .brewing { grid-area: controls; display: flex; flex-direction: column; align-self: start; max-height: 100%; }
  .weighing { padding-block: 0 0.6rem; }
  .mid-pour button { padding: 0 0.3rem; font-size: 0.8rem; }
  .controls { overflow-y: auto; }
}
