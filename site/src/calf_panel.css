section {
  grid-area: calf;
  z-index: 1;
  place-self: end;
  display: grid;
  gap: 0.8rem;
  width: 13.5rem;
  padding-bottom: var(--edge);
}

.biography { display: grid; gap: 0.5rem; }

.heading { display: flex; align-items: baseline; justify-content: space-between; }
.distance { color: var(--ink); white-space: nowrap; }

h2 { margin: 0; font-size: 2rem; font-weight: 400; font-style: italic; line-height: 1; }

.stage { min-height: 2lh; color: var(--ink); }

.key { display: flex; gap: 0.9rem; font-size: 0.9rem; }

.key span::before {
  content: "";
  display: inline-block;
  width: 1.3rem;
  margin-right: 0.35rem;
  vertical-align: middle;
}

.of-calf::before { border-top: 1.5px solid var(--ink); }
.of-mother::before { border-top: 3px solid var(--pigment); }

.milestones { display: grid; gap: 0.25rem; }

.milestones button {
  display: flex;
  align-items: center;
  gap: 0.5rem;
  padding: 0.2rem 0.8rem 0.2rem 0.6rem;
}

.milestones button::before {
  content: "";
  width: 0.7rem;
  height: 0.7rem;
  border: 1px solid var(--pigment);
  border-radius: 50%;
}

.milestones .passed::before { background: var(--pigment); }

time { margin-left: auto; }

.row { grid-template-columns: 8fr 5fr; row-gap: 0.3rem; reading-flow: grid-order; }
.closer { grid-column: 1 / -1; order: -1; }

/* Here the panel grows upward, so the words that change go above the braid. */
@media (width >= 1000px) and (height >= 600px) {
  .heading, .stage { order: -1; }
}

@media (height < 760px), (width < 600px) {
  section { gap: 0.4rem; }
  h2 { font-size: 1.6rem; }

  .biography { gap: 0.2rem; --braid-height: 3.6rem; }
}

/* Here it grows downward, so the buttons go above the words that change. */
@media (width < 1000px), (height < 600px) {
  section { place-self: start; width: 100%; padding: 1.5rem 0 0; reading-flow: grid-order; }

  .row { order: -1; }
  .closer { order: 1; }
}

@media (width < 600px) {
  section { padding-top: 0.5rem; }

  .row { grid-template-columns: 8fr 7.5fr 5fr; }
  .closer { grid-column: auto; order: 0; }

  /* The names in the count lie below these words, and mustn't move as they get shorter. */
  section > p { min-height: 3lh; }
}

@media (width < 390px) {
  section > p { min-height: 4lh; }
}

@media (width >= 640px) and (height < 600px) {
  section { justify-self: end; max-width: 19rem; padding-top: var(--edge); }

  .stage { min-height: 3lh; }
}
