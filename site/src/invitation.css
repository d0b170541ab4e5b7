.link-notice { display: flex; align-items: center; justify-content: center; gap: 0.75rem; padding: 0.3rem 0.5rem; border-radius: 8px; background: var(--glow); }
p { margin: 0; color: var(--ink); font-weight: 600; }
