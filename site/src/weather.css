.weather { position: absolute; inset: 0; overflow: hidden; pointer-events: none; }
.stars { position: absolute; width: 100%; height: 100%; fill: #fff; opacity: var(--starlight); }
.cloud { position: absolute; max-width: none; fill: var(--cloud); animation: drift linear infinite; }

.sun {
  position: absolute;
  inset: var(--sun-place);
  width: 11vmin;
  height: 11vmin;
  border-radius: 50%;
  background: var(--sun);
  box-shadow: 0 0 12vmin 4vmin color-mix(in srgb, var(--sun) 45%, transparent);
}

@media (prefers-reduced-motion: reduce) {
  .cloud { animation-play-state: paused; }
}

@keyframes drift { from { transform: translateX(-100%); } to { transform: translateX(100vw); } }
