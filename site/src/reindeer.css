.washes path {
  fill: none;
  stroke: var(--pigment);
  stroke-width: 19;
  stroke-opacity: 0.09;
}

.dabs path {
  fill: var(--pigment);
  fill-opacity: 0.56;
}

.calf {
  fill: color-mix(in srgb, var(--pigment) calc(var(--paint) * 100%), white);
  stroke: color-mix(in srgb, var(--pigment) calc(var(--paint) * 60%), var(--ink));
  stroke-width: 0.6;
  stroke-opacity: 0.7;
}
