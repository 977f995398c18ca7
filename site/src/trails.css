.of-mother { --weight: calc(2.6px * var(--thinning)); fill: none; stroke: var(--pigment); }
.of-calf { --weight: calc(1.3px * var(--thinning)); fill: none; stroke: var(--ink); }

.ahead { stroke-width: calc(var(--weight) * 0.7); stroke-opacity: 0.45; }
.behind { stroke-width: var(--weight); stroke-opacity: 0.7; }
.fresh { stroke-width: calc(var(--weight) * 1.9); }

.mother { fill: var(--pigment); }

.halo {
  fill: white;
  fill-opacity: 0.7;
  stroke: var(--ink);
  stroke-width: calc(1px * var(--thinning));
}

:global(.close) .halo { fill-opacity: 0.35; }
.wet { fill-opacity: 0.68; }
.rim { fill: none; stroke: white; stroke-width: 1.3; }

.her-outline {
  fill: none;
  stroke: color-mix(in srgb, var(--pigment) 70%, var(--ink));
  stroke-width: 0.22;
}
