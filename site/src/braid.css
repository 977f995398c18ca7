.braid {
  cursor: ew-resize;
  touch-action: pinch-zoom;
  user-select: none;
  -webkit-user-select: none;
}

.braid > svg {
  display: block;
  width: 100%;
  height: var(--braid-height);
  border-radius: 0.25rem;
  background: #ffffff70;
}

svg { overflow: visible; pointer-events: none; }
path { fill: none; stroke-linejoin: round; vector-effect: non-scaling-stroke; }

.between { fill: var(--storm); fill-opacity: 0.12; }
.her-strand { stroke: var(--pigment); stroke-width: 2.6; }
.its-strand { stroke-width: 1.3; }

/* It's a deeper shade of her color, so that it still shows where it lies over her strand. */
.bare { stop-color: var(--ink); }
.painted { stop-color: color-mix(in srgb, var(--pigment) 85%, black); }

.milestone { fill: white; stroke: var(--pigment); }
.reached { fill: var(--pigment); }

.present { stroke: var(--ink); }
.her-bead { fill: var(--pigment); stroke: white; }
.its-bead { fill: color-mix(in srgb, var(--pigment) calc(var(--paint) * 100%), white); }

.hours {
  display: grid;
  grid-template-columns: 1fr auto 1fr;
  font-size: 0.75rem;
  line-height: var(--hours-height);
}

.hours :last-child { text-align: right; }
