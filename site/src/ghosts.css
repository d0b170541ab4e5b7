.ghosts { --outline: #27254a; pointer-events: none; stroke-linecap: round; stroke-linejoin: round; }
.refused { --outline: #d01f1f; }

.casing { fill: none; stroke: #fff; stroke-width: 8; opacity: 0.8; }
.ghost-bridge { fill: none; stroke: var(--hue); stroke-width: 4; stroke-dasharray: 5 8; }
.ghost-island { fill: #ffffffa0; stroke: var(--outline); stroke-width: 2; stroke-dasharray: 6 6; }
.arrow { fill: #fff; stroke: var(--outline); stroke-width: 2; }
.trouble { fill: var(--outline); stroke: #fff; stroke-width: 3.5; }

@media (prefers-reduced-motion: no-preference) {
  .arrow { animation: nudge 0.6s ease-in-out infinite alternate; }
}

@keyframes nudge { from { transform: translateX(-9px); } }
