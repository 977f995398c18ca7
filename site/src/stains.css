.petal { fill: var(--pigment); stroke: var(--pigment); }

stop { stop-color: var(--storm); }
