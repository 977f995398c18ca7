text {
  fill: color-mix(in srgb, var(--pigment) 55%, var(--ink));
  font-size: 20px;
  font-style: italic;
  letter-spacing: 0.04em;
  text-anchor: middle;
  dominant-baseline: central;
}

/* A high-contrast theme paints the snow its own color, and leaves the names to us. */
@media (forced-colors: active) {
  text { fill: CanvasText; }
}

/* The container is the picture. */
@container (width < 600px) {
  text { font-size: 30px; }
}
