.petal { fill: var(--pigment); stroke: var(--pigment); }
.tracks { fill: none; stroke: var(--pigment); stroke-width: 1.2; }

/* Up close, a full glaze would drown the blots, and tracks would be taken for the pair's paths. */
:global(.close) .petal { fill: color-mix(in srgb, var(--pigment) 40%, transparent); stroke: none; }
:global(.close) .tracks { display: none; }

stop { stop-color: var(--storm); }

.veil { fill: var(--snow); fill-opacity: 0.62; animation: settle 300ms; }
:global(.close) .veil { fill-opacity: 0.3; }

@keyframes settle {
  from { fill-opacity: 0; }
}
