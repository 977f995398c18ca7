/* The snow is peach toward a low sun and blue away from it, and whitens as the sun climbs. */
.daylight {
  position: absolute;
  inset: 0;
  background: linear-gradient(
    var(--bearing),
    color-mix(in srgb, #e6eef9 calc(var(--height) * 100%), #d8dff3),
    color-mix(in srgb, #f8f9fc calc(var(--height) * 100%), #f3f1f7) 52%,
    color-mix(in srgb, #fffaee calc(var(--height) * 100%), #fde7d9)
  );
}

.shadows {
  fill: none;
  stroke: var(--shade);
  stroke-width: 2;
  stroke-opacity: 0.2;
}

.of-herd { stroke-width: 8; stroke-opacity: 0.13; }
:global(.close) .of-herd { stroke-opacity: 0.07; }
