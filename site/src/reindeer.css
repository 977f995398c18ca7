.washes path {
  fill: none;
  stroke: var(--pigment);
  stroke-width: 19;
  stroke-opacity: 0.09;
}

.dabs path {
  fill: var(--pigment);
  fill-opacity: 0.56;
}

.calf {
  fill: color-mix(in srgb, var(--pigment) calc(var(--paint) * 100%), white);
  stroke: color-mix(in srgb, var(--pigment) calc(var(--paint) * 60%), var(--ink));
  stroke-width: 0.6;
  stroke-opacity: 0.7;
}

.bold .grown path {
  fill: var(--pigment);
  stroke: color-mix(in srgb, var(--pigment) 65%, var(--ink));
  stroke-width: 0.9;
}

/* A calf may have no color yet, so it stands out by its outline. */
:global(.bold) .calf {
  stroke: var(--ink);
  stroke-width: 2.8;
  stroke-opacity: 1;
  paint-order: stroke;
}

/* Paint gathers at the edge of a dab as it dries. */
.likenesses path {
  fill: var(--pigment);
  fill-opacity: 0.36;
  stroke: color-mix(in srgb, var(--pigment) 80%, var(--ink));
  stroke-width: 0.18;
  stroke-opacity: 0.6;
}

:global(.close) .calf { stroke-width: 0.22; }

/* A calf that's followed may cross right over its mother, who has to show through. */
:global(.close .trails) .calf {
  fill-opacity: 0.8;
  stroke: var(--ink);
  stroke-width: 0.3;
  stroke-opacity: 1;
}
