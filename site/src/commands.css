/* layout.stet has this card's height, to work out the picture's room. Change it there too. */
.tools { display: flex; flex-wrap: wrap; justify-content: center; padding: 0.25rem; }

button {
  flex: 1 1 auto;
  flex-direction: column;
  gap: 0.15rem;
  min-width: 0;
  height: auto;
  padding: 0.4rem 0.15rem;
  color: var(--ink);
  font-size: 0.68rem;
  white-space: nowrap;
}

button :global(svg) { width: 1.25rem; height: 1.25rem; }

/* In a large window they're in the top row, and have room to spare. */
@media (height > 520px) {
  @container (width > 53.75rem) {
    button { flex: none; min-width: 3.6rem; padding-inline: 0.5rem; font-size: 0.72rem; }
  }
}

/* Where they need two rows, they go four to a row. A made round has an eighth. */
@container (width < 20rem) {
  .tools:has(> :nth-child(8)) button { flex-basis: 25%; }
}

@container (width < 17.5rem) {
  button { flex-basis: 25%; }
}
