/* Paint gathers at the edge of a blot as it dries. */
.blots path { fill: var(--pigment); stroke: var(--pigment); stroke-width: 0.18; }

/* The snow is in shade, so that white calves and breath show against it. */
.sheet { fill: var(--shade); fill-opacity: 0.13; stroke: var(--shade); stroke-opacity: 0.15; }
