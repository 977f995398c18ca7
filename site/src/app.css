/* Where the page's parts go, in each layout, is in ../layouts.css. */
main {
  position: relative;
  overflow: clip;
  background: var(--snow);
  color: var(--ink);
}

/* The paper's tooth shows through the paint, and stays under the words. */
main::after {
  content: "";
  position: absolute;
  inset: 0;
  background: url(../paper.svg);
  pointer-events: none;
  will-change: transform;
}

header { z-index: 1; }

h1 {
  margin: 0 0 0.8rem;
  font-size: clamp(2.2rem, 3.5vw, 3.4rem);
  font-weight: 400;
  font-style: italic;
  line-height: 0.98;
  letter-spacing: -0.02em;
}
