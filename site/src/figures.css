.ground { --earth: #a5704a; --earth-shade: #7a4d38; --earth-light: #c08c5c; }
.ground.anchored { --earth: #7b8496; --earth-shade: #565e73; --earth-light: #9aa3b3; }
.earth { fill: var(--earth); }
.earth-shade { fill: var(--earth-shade); }
.earth-light { fill: var(--earth-light); }
.turf { fill: var(--turf); }
.turf-edge { fill: var(--turf-edge); }
.tufts { fill: none; stroke: var(--turf-edge); stroke-width: 1.3; }

.anchor { fill: none; stroke-linecap: round; stroke-linejoin: round; }
.anchor-edge { stroke: #fff; stroke-width: 7; opacity: 0.85; }
.anchor-iron { stroke: #2b3147; stroke-width: 4; }

.carrier-body { scale: 1.15; }
.carrier-body.facing-left { scale: -1.15 1.15; }

/* It takes the place of the letter, which floats higher in a tall window. */
@media (orientation: portrait) {
  .thanks { transform: translate(6px, -80px); }
}

@media (prefers-reduced-motion: no-preference) {
  .bobbing { animation: bob 1.3s ease-in-out infinite alternate; }
  .walking { animation: trot 0.11s ease-out infinite alternate; }
  .turning { animation: crank 0.5s linear infinite; }
  .popping { animation: pop 0.6s ease-out; }
  .swaying { animation: sway 2.6s ease-in-out infinite alternate; }
}

@keyframes trot { to { transform: translateY(-3px) rotate(4deg); } }
@keyframes crank { to { transform: rotate(180deg); } }
@keyframes pop { from { transform: scale(0); } 45% { transform: translateY(-14px) scale(2); } }
@keyframes bob { to { transform: translateY(-4px); } }
@keyframes sway { from { transform: rotate(-6deg); } to { transform: rotate(6deg); } }
