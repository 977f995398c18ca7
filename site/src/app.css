/* The picture is round, so on a wide screen the words sit in its four corners. */
main {
  position: relative;
  display: grid;
  grid-template:
    "title picture tally" auto
    "clock picture calf" 1fr
    / minmax(14.5rem, 1fr) minmax(0, 100dvh) minmax(14.5rem, 1fr);
  min-height: max(100dvh, 33rem); /* That leaves room for a calf's story under the count. */
  padding: 0 2rem;
  overflow: clip;
  background: var(--snow);
  color: var(--ink);
}

/* The paper's tooth shows through the paint, and stays under the words. */
main::after {
  content: "";
  position: absolute;
  inset: 0;
  background: url(../paper.svg);
  pointer-events: none;
  will-change: transform;
}

header {
  grid-area: title;
  z-index: 1;
  max-width: 19rem;
  padding-top: 2rem;
}

h1 {
  margin: 0 0 0.8rem;
  font-size: clamp(2.2rem, 3.5vw, 3.4rem);
  font-weight: 400;
  font-style: italic;
  line-height: 0.98;
  letter-spacing: -0.02em;
}

@media (width < 1000px) {
  main {
    grid-template: "title title" "picture picture" "clock clock" "calf tally" 1fr / 1fr 1fr;
    column-gap: 3rem;
    padding: 0 1.25rem 2rem;
  }

  header { max-width: none; padding-top: 1.25rem; }
}

@media (width < 600px) {
  main { grid-template: "title" "picture" "clock" "calf" "tally" 1fr / minmax(0, 1fr); }
}
