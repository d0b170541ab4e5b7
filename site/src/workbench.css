.workbench { position: absolute; inset: 0; width: 100%; height: 100%; font-size: 19px; user-select: none; }

.square { fill: #ffffff30; stroke: var(--lane); stroke-width: 1; vector-effect: non-scaling-stroke; }

text { text-anchor: middle; font-weight: 700; }
.ruler { fill: var(--ink); font-size: 1.1em; opacity: 0.7; }
.name { fill: #fff; stroke: #2b2440; stroke-width: 0.22em; stroke-linejoin: round; paint-order: stroke; }
.tag { fill: var(--hue); stroke: var(--paper); stroke-width: 2; }
.initial { fill: #fff; }

@media (max-width: 640px), (max-height: 520px) {
  .workbench { font-size: 32px; }
}
