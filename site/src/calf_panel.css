/* Every row here has its height whether or not a calf is followed, and whatever the words say. */
section {
  grid-area: calf;
  z-index: 1;
  place-self: end;
  display: grid;
  grid-template-columns: minmax(0, 1fr);
  gap: 0.8rem;
  width: 13.5rem;
  padding-bottom: var(--edge);
  --name-height: 2rem;
  --braid-height: 5rem;
  --closer-height: calc(var(--control-height) + 0.3rem);
}

.story {
  position: relative;
  display: grid;
  grid-template:
    "heading" var(--name-height)
    "stage" auto
    "braid" calc(var(--braid-height) + 1rem)
    "key" 1.2rem
    "milestones" calc(3lh + 2rem)
    / minmax(0, 1fr);
  gap: 0.5rem;
}

/* These words stand in for the story, and for the row that Look closer has. */
.of-calves { position: absolute; bottom: 0; margin-block: calc(-1 * var(--closer-height)); }

.biography { display: contents; }

.heading { grid-area: heading; display: flex; align-items: last baseline; gap: 0.3rem; }
.distance { flex: 1; color: var(--ink); line-height: 0.9; text-align: right; }

h2 { margin: 0; font-size: var(--name-height); font-weight: 400; font-style: italic; line-height: 1; }

.stage, .room { grid-area: stage; color: var(--ink); }

.key { grid-area: key; display: flex; gap: 0.9rem; font-size: 0.9rem; white-space: nowrap; }
.key span { display: flex; align-items: center; gap: 0.35rem; min-width: 0; }
.key span::before { content: ""; width: 1.3rem; min-width: 0.5rem; }

.of-calf::before { border-top: 1.5px solid var(--ink); }
.of-mother::before { border-top: 3px solid var(--pigment); }

.milestones {
  grid-area: milestones;
  display: grid;
  grid-template: repeat(3, minmax(0, 1fr)) / minmax(0, 1fr);
  gap: 0.25rem;
}

.milestones button {
  display: flex;
  align-items: center;
  gap: 0.5rem;
  padding: 0 0.8rem 0 0.6rem;
  line-height: 0.9;
}

.milestones button::before {
  content: "";
  flex: none;
  width: 0.7rem;
  height: 0.7rem;
  border: 1px solid var(--pigment);
  border-radius: 50%;
}

.milestones .passed::before { background: var(--pigment); }

time { margin-left: auto; }

.row {
  grid-template-columns: minmax(0, 8fr) minmax(0, 5fr);
  align-content: end;
  row-gap: 0.3rem;
  height: calc(var(--control-height) + var(--closer-height));
  reading-flow: grid-order;
}

.closer { grid-column: 1 / -1; order: -1; }

@media (height < 47.5rem), (width < 62.5rem) {
  section { gap: 0.4rem; --name-height: 1.6rem; --braid-height: 3.6rem; }

  .story { gap: 0.2rem; }
  .key { gap: 0.5rem; font-size: 0.8rem; }
}

/* The count is above it, and both have to fit. */
@media (width >= 40rem) and (37.5rem <= height < 40rem) {
  section { font-size: 0.95rem; }
}

/* Where it doesn't stand in the window's corner, the buttons and the braid come first. */
@media (width < 62.5rem) and (aspect-ratio < 11 / 8), (height < 37.5rem) {
  section { place-self: start; width: 100%; padding: 0.3rem 0 0; reading-flow: grid-order; }

  .story {
    grid-template:
      "heading" var(--name-height)
      "braid" calc(var(--braid-height) + 1rem)
      "stage" auto
      "key" 1.2rem
      "milestones" calc(3lh + 2rem)
      / minmax(0, 1fr);
  }

  .of-calves { top: 0; }

  .row { order: -1; align-content: start; }
  .closer { order: 1; }
}

@media (width < 62.5rem) and (height >= 37.5rem) and (aspect-ratio < 11 / 8), (width < 40rem) {
  section { gap: 0.3rem; --closer-height: 0px; }

  .row { grid-template-columns: minmax(0, 8fr) minmax(0, 7.5fr) minmax(0, 5fr); }
  .closer { grid-column: auto; order: 0; }
}

/* Below the braid, the story leaves the left side to the count. */
@media (22.5rem <= width < 37.5rem) {
  .of-calves, .stage, .room, .milestones { font-size: 0.9rem; }
  .stage, .room, .key, .milestones { margin-left: 50%; }
  .milestones button { gap: 0.3rem; padding-inline: 0.4rem; }
}

@media (width >= 40rem) and (height < 37.5rem) {
  section { justify-self: end; max-width: 19rem; padding-top: var(--edge); }
}
