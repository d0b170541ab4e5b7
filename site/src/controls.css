.controls { display: grid; grid-area: controls; grid-template-columns: minmax(0, 1fr); gap: 0.25rem; padding: 0.55rem 0.45rem 0.3rem; }
p { display: grid; align-items: center; min-height: 2.2rem; margin: 0; color: var(--ink); font-size: 0.88rem; line-height: 1.2; text-align: center; }
.complaint { color: #b3241c; font-weight: 600; }

/* It's as high as the two rows of places, so that the grid stays still under the pointer. */
.actions { display: flex; flex-wrap: wrap; align-content: center; justify-content: center; gap: 3px; min-height: calc(5.2rem + 3px); }
.actions button { flex: 1 1 0; flex-direction: column; gap: 0.2rem; max-width: max(6rem, 96px); height: 3.6rem; min-height: 0; padding: 0 2px; font-size: 0.8rem; white-space: nowrap; }
.actions .choice { flex: 1 1 auto; gap: 0; min-width: 2.7rem; height: 2.6rem; font-size: 11px; font-weight: 400; line-height: 1.1; }
.actions [aria-pressed="true"] { background: var(--glow); }
.choice svg { width: 1.6rem; height: 1.6rem; --window: #7fb8e6; }
.choice svg :global(*) { animation: none; }
.used { opacity: 0.45; }

.ties { display: flex; align-items: center; justify-content: center; gap: 2px; min-height: 2.1rem; }
.ties button { display: flex; flex: 0 1 2.9rem; align-items: center; justify-content: center; gap: 2px; height: 2.1rem; padding: 0; border-radius: 8px; font-weight: 700; }
.ties [aria-pressed="true"] { background: var(--glow); }
.ties b { width: 1.5rem; border-radius: 50%; background: var(--hue); color: #fff; line-height: 1.5rem; text-align: center; }
small { color: var(--faded); }

@container (width < 20rem) {
  .ties { flex-wrap: wrap; }
}
