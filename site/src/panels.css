/* layout.stet has these cards' heights, to work out the picture's room. Change them there too. */
hgroup { display: grid; align-content: center; gap: 0; padding: 0.5rem 1rem; }

h1 {
  font: 700 0.68rem/1.3 var(--font-sans);
  letter-spacing: 0.12em;
  text-transform: uppercase;
  color: var(--post-red);
}

h2 { margin: 0; font: 700 1.4rem/1.2 var(--font-heading); }

.tally { display: flex; align-items: center; margin: 0; gap: 1.25rem; padding: 0.5rem 1.1rem; text-align: center; }
.tally div { display: block; }
dt { font-size: 0.68rem; font-weight: 700; letter-spacing: 0.08em; text-transform: uppercase; color: var(--faded); }
dd { margin: 0; font: 700 1.4rem/1.2 var(--font-heading); }
dd.over { color: var(--post-red); }

.advice { display: flex; align-items: center; justify-content: center; gap: 0.75rem; min-height: 2rem; }
.saying { display: grid; align-items: center; font-size: 1rem; line-height: 1.3; text-align: center; }
.saying > * { grid-area: 1 / 1; margin: 0; text-wrap: balance; }
.unsaid { display: none; visibility: hidden; }
.advice button { flex: none; }
.complaint { color: #b3241c; font-weight: 600; }

.rope { display: flex; flex-wrap: wrap; gap: 0 4px; }
.total { margin-inline-end: 0.5rem; line-height: 1.7rem; color: var(--faded); white-space: nowrap; }
.total b { font: 700 1.25rem/1 var(--font-heading); color: var(--ink); }

.piece {
  position: relative;
  display: grid;
  grid-template: 1.7rem 0.85rem minmax(0.8rem, 1fr) / minmax(0, 1fr);
  flex-basis: 0;
  gap: 0;
  min-width: 2.1rem;
  height: auto;
  padding: 0;
  text-align: center;
  border-radius: 8px;
  transition: flex-grow 0.5s;
}

.piece.barred > * { filter: grayscale(1); }
.piece.barred { opacity: 0.5; }
.piece.hinted { box-shadow: inset 0 0 0 2px var(--hue); }
.piece:hover { background: color-mix(in srgb, var(--hue) 12%, transparent); }
.piece[aria-pressed="true"] { background: var(--glow); }

/* A made round's bridge can have dozens of lengths, so the gaps shrink with the piece. */
.coil { display: flex; align-items: center; gap: min(2px, 1.5%); }

/* One length of rope, which is pale if it's slack. */
.piece i {
  flex: 1;
  height: 12px;
  border-radius: 6px;
  background: repeating-linear-gradient(120deg, #0000 0 5px, #0004 5px 7px), var(--hue);
}

.piece i.spare { opacity: 0.3; }

.piece b {
  position: absolute;
  inset: 0 0 auto;
  width: 1.7rem;
  height: 1.7rem;
  margin: auto;
  border: 2px solid var(--paper);
  border-radius: 50%;
  background: var(--hue);
  color: #fff;
  line-height: calc(1.7rem - 4px);
  text-align: center;
}

/* The picture's own numbers shrink with it, and a phone leaves them out. */
.length, .slack { place-self: start center; color: var(--ink); }
.length { font: 700 0.82rem/0.85rem var(--font-sans); }

/* It may use the gaps beside its piece, and takes two lines if that's not enough. */
.slack { margin-inline: -1.5px; font: max(11px, 0.69rem)/0.8rem var(--font-sans); white-space: normal; }

/* This is `Screen.is_compact` in layout.stet. */
@media (max-width: 640px), (max-height: 520px) {
  hgroup { padding: 0.4rem 0.7rem; }
  h1, dt { font-size: 0.58rem; letter-spacing: 0.04em; }
  h2, dd { font-size: 1.05rem; }
  .tally { gap: 0.6rem; padding: 0.4rem 0.7rem; }
  .advice { min-height: 3.5rem; }
  .saying { font-size: 0.88rem; }
  .unsaid { display: block; }
  .total { margin-inline-end: 0.1rem; font-size: 0.75rem; }
}

/* This is `narrow` in layout.stet. */
@container (width < 22.5rem) {
  .piece { min-width: 1.7rem; }
}

/* The pieces keep to one row, so that their widths can still be compared. This is `narrowest` in
   layout.stet. */
@container (width < 20rem) {
  .rope { column-gap: 1px; }
  .total { flex-basis: 100%; margin: 0; text-align: center; }
}
