.workshop {
  display: grid;
  grid-area: 1 / 1 / -1 / -1;
  grid-template:
    "heading" auto
    "bench" minmax(max(14rem, 180px), 1fr)
    "controls" auto
    "chores" auto
    / minmax(0, 1fr);
  gap: 0.3rem;
}

header { display: grid; grid-area: heading; grid-template-columns: auto minmax(0, 1fr); align-items: center; gap: 0.25rem 0.6rem; padding: 0.35rem 0.7rem; }
h1 { margin: 0; font: 700 1.05rem/1.2 var(--font-heading); }
input { height: 2rem; min-height: 0; font-size: 1rem; }

.verdict { display: flex; grid-column: 1 / -1; align-items: center; gap: 0.4rem; min-height: 2rem; }
.verdict p { flex: 1; margin: 0; color: var(--ink); font-weight: 600; }

/* If the row is short of room, only the longest button's words wrap, so the grid below stays still. */
.verdict p:not(:only-child) { white-space: nowrap; }
.verdict button { height: 2rem; min-height: 0; padding: 0 0.5rem; }
.verdict .update { flex: 0 1 auto; line-height: 1.05; white-space: normal; }

/* Here it needs two rows, and always has them for the same reason. */
@container (width < 20rem) {
  .verdict { flex-wrap: wrap; min-height: 4.4rem; }
  .verdict .update { flex: 1 1 5.5rem; }
}

.bench { position: relative; grid-area: bench; }

.chores { display: flex; flex-wrap: wrap; grid-area: chores; padding: 0.1rem; }
.chores button { flex: 1 1 auto; gap: 0.25rem; height: 2.25rem; min-height: 0; padding: 0 0.1rem; color: var(--ink); font-size: 0.75rem; white-space: nowrap; }

@container (width < 17.5rem) {
  .chores button { flex-basis: 40%; }
}

.keys { align-self: end; margin: 0; padding: 0.5rem 0.7rem; color: var(--faded); font-size: 0.8rem; }

@media (orientation: portrait), (max-height: 520px) {
  .keys { display: none; }
}

@media (orientation: landscape) {
  @container (width >= calc(23.3rem + 180px)) {
    .workshop {
      grid-template:
        "heading bench" auto
        "controls bench" auto
        "chores bench" auto
        "keys bench" 1fr
        / 22rem minmax(0, 1fr);
    }

    .keys { grid-area: keys; }
  }
}
