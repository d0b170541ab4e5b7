.workbench { position: absolute; inset: 0; width: 100%; height: 100%; font-size: 16px; user-select: none; }

.square { fill: #ffffff30; stroke: var(--lane); stroke-width: 1; vector-effect: non-scaling-stroke; cursor: pointer; -webkit-tap-highlight-color: transparent; }
.square:hover { fill: #ffffff90; }
.square[aria-current], .square.origin { fill: var(--glow); }
.square:focus { outline: none; }

/* It's drawn over the islands, which can hide most of a square's own color. */
.cursor { fill: none; stroke: var(--ink); stroke-width: 1.5; vector-effect: non-scaling-stroke; }
.square:focus-visible ~ .drawing .cursor { stroke-width: 3.5; }

/* A click anywhere on a square chooses it, whatever is drawn there. */
.drawing { pointer-events: none; }
.halo { fill: none; stroke: color-mix(in srgb, var(--hue) 45%, #fff); stroke-linejoin: round; stroke-width: 38; }

text { text-anchor: middle; font-weight: 700; }
.ruler { fill: var(--ink); font-size: 1.1em; opacity: 0.7; }
.name { fill: #fff; stroke: #2b2440; stroke-width: 0.22em; stroke-linejoin: round; paint-order: stroke; }
.tag { fill: var(--hue); stroke: var(--paper); stroke-width: 2; }
.initial { fill: #fff; }

/* Names that a phone could show would hide the bridges. The card names the chosen island. */
@media (max-width: 640px), (max-height: 520px) {
  .workbench { font-size: 33px; }
  .name { display: none; }
}
