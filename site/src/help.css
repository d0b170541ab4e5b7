.help { width: min(42rem, 100% - 1rem); max-width: none; }
header { display: flex; align-items: center; justify-content: space-between; }
h2 { font: 700 1.5rem/1.2 var(--font-heading); }
p, li { color: var(--ink); font-size: 0.95rem; }
ul { display: grid; gap: 0.4rem; padding-inline-start: 1.1rem; }
li { margin: 0; }

.samples { display: grid; grid-template-columns: repeat(3, minmax(0, 1fr)); gap: 0.5rem; }
figure { margin: 0; }
figure svg { display: block; width: 100%; border-radius: 10px; background: var(--sky); }
figcaption { margin-top: 0.3rem; color: var(--ink); font-size: 0.8rem; text-align: center; }
