.finish { width: min(23rem, 100% - 2rem); text-align: center; }
.award { display: flex; justify-content: center; margin-top: 0.6rem; font-size: 1.7rem; rotate: -4deg; filter: drop-shadow(0 3px 5px #1b154040); }
h2 { font: 700 1.7rem/1.2 var(--font-heading); }
p { font-size: 1rem; color: var(--ink); }
.choices { display: flex; flex-wrap: wrap; justify-content: center; gap: 0.6rem; }

@media (prefers-reduced-motion: no-preference) {
  .award { animation: thump 0.45s cubic-bezier(0.5, 0, 0.6, 1.3); }
}

@keyframes thump { from { opacity: 0; transform: scale(1.7) rotate(14deg); } }
