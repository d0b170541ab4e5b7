.deck { fill: none; stroke-linecap: round; stroke-linejoin: round; }
.cords { stroke: var(--cord); stroke-width: 1; }
.rails { stroke: var(--hue); stroke-width: 2.4; }
.posts { stroke: #5b3a29; stroke-width: 3.4; }
.planks { fill: #ffffff40; stroke: var(--cord); stroke-width: 0.6; transition: fill 0.3s; }
.walkable .planks { fill: #f0b861; stroke: #7a4d2a; stroke-width: 1; }
