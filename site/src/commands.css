.tools { display: flex; flex-wrap: wrap; justify-content: center; padding: 0.25rem; }

button {
  flex-direction: column;
  gap: 0.15rem;
  min-width: 3.6rem;
  height: auto;
  padding: 0.4rem 0.5rem;
  color: var(--ink);
  font-size: 0.72rem;
  white-space: nowrap;
}

button :global(svg) { width: 1.25rem; height: 1.25rem; }

@media (max-height: 520px) {
  button { flex: 1 1 auto; min-width: 0; padding-inline: 0.15rem; font-size: 0.68rem; }
}

@container (width <= 53.75rem) {
  button { flex: 1 1 auto; min-width: 0; padding-inline: 0.15rem; font-size: 0.68rem; }
}

/* Where they need two rows, they go four to a row. A made round has an eighth. */
@container (width < 20rem) {
  .tools:has(> :nth-child(8)) button { flex-basis: 25%; }
}

@container (width < 17.5rem) {
  button { flex-basis: 25%; }
}
