.petal { fill: var(--pigment); stroke: var(--pigment); }
.tracks { fill: none; stroke: var(--pigment); stroke-width: 1.2; }

stop { stop-color: var(--storm); }

.veil { fill: var(--snow); fill-opacity: 0.62; animation: settle 300ms; }
:global(.close) .veil { fill-opacity: 0.3; }

@keyframes settle {
  from { fill-opacity: 0; }
}
