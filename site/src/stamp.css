/* It's sized in ems, so set its font size to scale it. The mask cuts the perforations. */
.stamp {
  display: grid;
  grid-template-rows: minmax(0, 1fr) 1em;
  width: 5em;
  height: 6.5em;
  padding: 0.5em 0.5em 0.3em;
  background: var(--metal);
  color: var(--engraving);
  line-height: 1;
  mask:
    radial-gradient(circle, #0000 0.14em, #000 0.16em) -0.25em -0.25em / 0.5em 0.5em,
    linear-gradient(#000 0 0) center / calc(100% - 0.5em) calc(100% - 0.5em) no-repeat;
}

.medal-gold { --metal: linear-gradient(135deg, #ffe68a, #eeb12c); --engraving: #6b4300; }
.medal-silver { --metal: linear-gradient(135deg, #e8ebf2, #aab3c4); --engraving: #3a4256; }
.medal-bronze { --metal: linear-gradient(135deg, #edbd97, #c07f4f); --engraving: #552a0c; }
.medal-none { --metal: #e9e2d3; }

.face { position: relative; overflow: hidden; background: var(--sky); }
.face svg { display: block; width: 100%; height: 100%; }
.face :global(*) { animation: none; }
.face b { position: absolute; top: 0; left: 0; padding: 0.15em 0.25em; background: var(--paper); color: var(--ink); font: 700 0.85em/1 var(--font-heading); }
.medal-none .face { background: var(--paper); }
.medal-none svg { filter: grayscale(1); opacity: 0.25; }
.stars { align-self: center; font-size: 0.8em; letter-spacing: 0.1em; text-align: center; }
