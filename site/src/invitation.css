svg {
  position: absolute;
  inset: 0;
  width: 100%;
  fill: white;
  filter: drop-shadow(0 0 2px var(--ink)) drop-shadow(0 0 12px var(--ink));
  pointer-events: none;
  animation: beckon 2.2s ease-in-out infinite alternate;
}

.arrow {
  fill: none;
  stroke: white;
  stroke-width: 4;
  stroke-linecap: round;
  stroke-linejoin: round;
}

text { font-size: 44px; font-style: italic; letter-spacing: 0.03em; text-anchor: middle; }

@keyframes beckon {
  from { rotate: -12deg; }
  to { rotate: 12deg; }
}

@media (prefers-reduced-motion: reduce) {
  svg { animation: none; }
}
