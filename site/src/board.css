.board { position: absolute; inset: 0; width: 100%; height: 100%; overflow: visible; user-select: none; }

/* These are solid, since so many dashes made each frame slow to paint. */
.lanes { fill: none; stroke-width: 1; stroke-opacity: 0.6; vector-effect: non-scaling-stroke; }
.lanes, .ring, .carrier, .pointer { pointer-events: none; }
text { text-anchor: middle; font-weight: 700; }

.name {
  fill: #fff;
  stroke: #2b2440;
  stroke-width: max(3px, 0.2em);
  stroke-linejoin: round;
  paint-order: stroke;
}

.island, .scenery, .bridge, .bridge-badge { cursor: pointer; outline: none; -webkit-tap-highlight-color: transparent; }
.target { fill: transparent; }
.ring { fill: none; stroke: transparent; stroke-width: 3; }
.island:hover .ring, .scenery:hover .ring { stroke: #fff; }
.scenery:focus-visible .ring { stroke: var(--glow); stroke-width: 6; }

.halo { fill: none; stroke: transparent; stroke-linejoin: round; stroke-width: 38; transition: stroke 0.15s; }
.bridge:hover .halo { stroke: #ffffff55; }
.bridge.held .halo { stroke: color-mix(in srgb, var(--hue) 45%, #fff); opacity: 0.75; }
.bridge-badge.held .card { fill: var(--glow); }

/* The class isn't just "badge", since Stet's look styles that. */
.bridge-badge .card { fill: var(--paper); stroke: var(--hue); stroke-width: 2; }
.bridge-badge circle { fill: var(--hue); }
.bridge-badge.barred { --hue: #77737f; }
.initial { fill: #fff; }
.length { fill: var(--ink); font-size: 13px; }
.slack { font-size: 10.5px; }

/* The picture shrinks on a phone, but its words still have to be read. signage.stet has a badge's
   size, and the room that it takes up. */
.compact .bridge-badge .card, .compact .length, .compact .slack { display: none; }
.compact .bridge-badge circle, .compact .initial { transform: translateX(10px); }
.compact .bridge-badge circle { stroke: var(--paper); stroke-width: 1.5; }
