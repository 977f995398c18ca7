.petal { fill: var(--pigment); stroke: var(--pigment); }
.tracks { fill: none; stroke: var(--pigment); stroke-width: 1.2; }

stop { stop-color: var(--storm); }
