/* The picture is round, so on a wide screen the words sit in its four corners. Windows are measured
   in rem, so that with larger text a window gets the layout of a smaller one. */
main {
  position: relative;
  display: grid;
  grid-template:
    "title picture tally" auto
    "title picture calf" 1fr
    "clock picture calf" auto
    / minmax(14.5rem, 1fr) minmax(0, 100svh) minmax(14.5rem, 1fr);
  min-height: 100svh;
  padding: 0 clamp(0.75rem, 25vw - 14.75rem, 2rem); /* This gives way, to leave the picture half. */
  overflow: clip;
  background: var(--snow);
  color: var(--ink);
  --edge: 2rem; /* How far the words keep from the window's top and bottom. */
}

/* The paper's tooth shows through the paint, and stays under the words. */
main::after {
  content: "";
  position: absolute;
  inset: 0;
  background: url(../paper.svg);
  pointer-events: none;
  will-change: transform;
}

header {
  grid-area: title;
  z-index: 1;
  max-width: 19rem;
  padding-top: var(--edge);
}

h1 {
  margin: 0 0 0.8rem;
  font-size: clamp(2.2rem, 3.5vw, 3.4rem);
  font-weight: 400;
  font-style: italic;
  line-height: 0.98;
  letter-spacing: -0.02em;
}

@media (height < 47.5rem) {
  main { --edge: 1rem; }
}

@media (height < 40rem) {
  main { --edge: 0.4rem; }
}

/* In an upright or squarish window, the controls are below the picture. */
@media (width < 62.5rem) and (height >= 37.5rem) and (aspect-ratio < 11 / 8), (width < 40rem) {
  main {
    grid-template:
      "title title" "picture picture" "clock calf" "tally calf" 1fr
      / minmax(0, 1fr) minmax(0, 1fr);
    column-gap: 2rem;
    padding: 0 1.25rem 2rem;
  }

  header { max-width: none; padding-top: 0.4rem; font-size: 0.85rem; }
  h1 { margin-bottom: 0.2rem; font-size: 1.8rem; }
}

/* A phone has room for just one column. */
@media (width < 37.5rem) {
  main { grid-template: "title" "picture" "clock" "calf" "tally" 1fr / minmax(0, 1fr); }
}

/* The count lies beside a calf's story, in the same area. */
@media (22.5rem <= width < 37.5rem) {
  main { grid-template: "title" "picture" "clock" "calf" 1fr / minmax(0, 1fr); }
}

/* On a phone that's on its side, the picture has the controls to its left and right. */
@media (width >= 40rem) and (height < 37.5rem) {
  main {
    grid-template:
      "title picture calf" auto
      "clock picture calf" 1fr
      ". tally calf" auto
      / minmax(12rem, 1fr) minmax(0, 100svh) minmax(12rem, 1fr);
    column-gap: 0.5rem;
    padding: 0 0.75rem 1rem;
    font-size: 0.9rem;
    --edge: 0.6rem;
  }

  /* This keeps the count below the first screen, however small the picture is. */
  main::before { content: ""; grid-area: picture; height: max(100svh, 21rem); }

  header { max-width: 19rem; padding-top: var(--edge); font-size: 0.85rem; }

  h1 { margin-bottom: 0.4rem; font-size: 1.6rem; }
}
