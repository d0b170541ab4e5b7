.tools { display: flex; justify-content: center; padding: 0.25rem; }

button {
  flex-direction: column;
  gap: 0.15rem;
  min-width: 3.6rem;
  height: auto;
  padding: 0.4rem 0.5rem;
  color: var(--ink);
  font-size: 0.72rem;
  white-space: nowrap;
}

button :global(svg) { width: 1.25rem; height: 1.25rem; }

@media (max-width: 860px), (max-height: 520px) {
  button { flex: 1 1 auto; min-width: 0; padding-inline: 0.15rem; font-size: 0.68rem; }
}
