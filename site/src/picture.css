.picture { position: relative; container-type: inline-size; }

svg {
  display: block;
  width: 100%;
  overflow: visible;
  stroke-linecap: round;
  stroke-linejoin: round;
  cursor: grab;
  touch-action: pinch-zoom;
  user-select: none;
  -webkit-user-select: none;
  -webkit-tap-highlight-color: transparent;
}

svg.over-target { cursor: pointer; }
svg.held { cursor: grabbing; }

/* The frame hears the pointer, which spares the browser from testing a thousand shapes. */
svg :global(*) { pointer-events: none; }

text {
  fill: color-mix(in srgb, var(--pigment) 55%, var(--ink));
  font-size: 20px;
  font-style: italic;
  letter-spacing: 0.04em;
  text-anchor: middle;
  dominant-baseline: central;
}

/* A high-contrast theme paints the snow its own color, and leaves the names to us. */
@media (forced-colors: active) {
  text { fill: CanvasText; }
}

@container (width < 600px) {
  text { font-size: 30px; }
}
