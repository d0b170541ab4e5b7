.shade { fill: #2a1f4d; opacity: 0.16; }
.window { fill: var(--window); }
.lamp { fill: #ffe98f; opacity: 0.35; }
.smoke { fill: #fff; opacity: 0; }

@media (prefers-reduced-motion: no-preference) {
  .sails { animation: turn 14s linear infinite; }
  .flag { animation: flutter 1.1s ease-in-out infinite alternate; }
  .lamp { animation: glow 1.8s ease-in-out infinite alternate; }
  .smoke { animation: rise 3.6s linear infinite; }
  .smoke.later { animation-delay: -1.8s; }
}

@keyframes turn { to { transform: rotate(360deg); } }
@keyframes flutter { to { transform: scaleX(0.78); } }
@keyframes glow { to { opacity: 0.08; } }
@keyframes rise { 15% { opacity: 0.85; } to { opacity: 0; transform: translate(9px, -20px); } }
