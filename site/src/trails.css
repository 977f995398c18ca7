.of-mother { --weight: 2.6px; fill: none; stroke: var(--pigment); }
.of-calf { --weight: 1.3px; fill: none; stroke: var(--ink); }

.ahead { stroke-width: calc(var(--weight) * 0.7); stroke-opacity: 0.45; }
.behind { stroke-width: var(--weight); stroke-opacity: 0.7; }
.fresh { stroke-width: calc(var(--weight) * 1.9); }

.mother { fill: var(--pigment); }

.halo {
  fill: white;
  fill-opacity: 0.7;
  stroke: var(--ink);
  stroke-width: 1;
}
