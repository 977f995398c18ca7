.picture {
  grid-area: picture;
  align-self: center;
}

svg {
  display: block;
  width: 100%;
  overflow: visible;
  stroke-linecap: round;
  stroke-linejoin: round;
  cursor: grab;
  touch-action: none;
  user-select: none;
  -webkit-user-select: none;
  -webkit-tap-highlight-color: transparent;
}

svg.held { cursor: grabbing; }

/* The frame hears the pointer, which spares the browser from testing a thousand shapes. */
svg :global(*) { pointer-events: none; }

@media (width < 1000px) {
  .picture { justify-self: center; width: min(100% + 2.5rem, 100svh); }
}
