.album { width: min(46rem, 100% - 1rem); max-width: none; gap: 0.3rem; }
header { display: flex; align-items: center; gap: 0.4rem; }
hgroup { flex: 1; }
h2 { font: 700 1.5rem/1.2 var(--font-heading); }
hgroup p { margin: 0; color: var(--faded); }

.shelf { display: grid; grid-template-columns: 3.4rem repeat(5, minmax(0, 1fr)); align-items: start; margin: 0; }
h3 { margin-top: 2.6rem; font: italic 1.05rem var(--font-heading); color: var(--faded); }

.slot { display: grid; justify-items: center; gap: 0.2rem; padding: 0.4rem 0.1rem; border-radius: 10px; font-size: 0.9rem; text-align: center; }
.slot:hover { background: #2850b812; }
.slot[aria-current] { background: #2850b81f; }
.caption { font-size: 0.8rem; font-weight: 600; line-height: 1.2; overflow-wrap: anywhere; }
small { display: block; color: var(--faded); font-size: 0.72rem; font-weight: 400; }

.daily { display: flex; align-items: center; justify-content: center; gap: 0.8rem; margin-top: 0.3rem; }
.daily p { margin: 0; color: var(--faded); }
.other-days { display: flex; flex-wrap: wrap; justify-content: center; gap: 0.4rem; margin-top: 0.3rem; }
.other-days button { font-size: 0.8rem; }

.made { grid-template-columns: repeat(auto-fill, minmax(7rem, 1fr)); outline: none; }
.made h3, .made p { grid-column: 1 / -1; margin: 0.3rem 0.3rem 0; }
.made p { color: var(--faded); }

.keepsake { display: grid; padding: 3px; }
.keepsake .ghost { justify-self: center; color: var(--faded); font-size: 0.72rem; }

/* On a long shelf, the browser needn't lay out or paint the stamps that are scrolled away. */
.keepsake:nth-child(n + 12) { content-visibility: auto; contain-intrinsic-height: auto 10rem; }

@container (width <= 40rem) {
  .album { padding-inline: 0.6rem; }
  h2 { font-size: 1.1rem; }
  header button { padding-inline: 0.5rem; }
  .shelf { grid-template-columns: repeat(5, minmax(0, 1fr)); }
  .made { grid-template-columns: repeat(4, minmax(0, 1fr)); }
  h3 { grid-column: 1 / -1; margin: 0.3rem 0.3rem 0; }
  .slot { font-size: 0.7rem; }
  .caption, small { font-size: 0.62rem; }
}

@container (width < 22rem) {
  header, .daily { flex-wrap: wrap; }
  hgroup { flex-basis: 100%; }
  .shelf { grid-template-columns: repeat(3, minmax(0, 1fr)); }
}
