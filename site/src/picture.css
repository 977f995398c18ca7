.picture { position: relative; container-type: inline-size; }

svg {
  display: block;
  width: 100%;
  overflow: visible;
  stroke-linecap: round;
  stroke-linejoin: round;
  cursor: grab;
  touch-action: pinch-zoom;
  user-select: none;
  -webkit-user-select: none;
  -webkit-tap-highlight-color: transparent;
}

svg.over-target { cursor: pointer; }
svg.held { cursor: grabbing; }

/* The frame hears the pointer, which spares the browser from testing a thousand shapes. */
svg :global(*) { pointer-events: none; }
