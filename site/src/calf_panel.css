/* Every row here has its height whether or not a calf is followed, and whatever the words say. Those
   heights are set in ../layouts.css. The buttons come first and then the braid, to be in sight
   below or beside the picture. Only the layout in the corners has them later. */
section {
  z-index: 1;
  display: grid;
  grid-template-columns: minmax(0, 1fr);
  gap: var(--calf-gap);
  reading-flow: grid-order;
}

.story {
  --braid-row: "braid" calc(var(--braid-height) + var(--hours-height));
  --stage-row: "stage" auto;
  --middle-rows: var(--braid-row) var(--stage-row);

  position: relative;
  display: grid;
  grid-template:
    "heading" var(--name-height)
    var(--middle-rows)
    "key" 1.2rem
    "milestones" calc(3lh + 2rem)
    / minmax(0, 1fr);
  gap: var(--story-gap);
}

/* These words stand in for the story, and for the row that Look closer has. */
.of-calves { position: absolute; inset-block: 0; margin-block: calc(-1 * var(--closer-height)); }

.biography { display: contents; }

.heading { grid-area: heading; display: flex; align-items: last baseline; gap: 0.3rem; }
.distance { flex: 1; color: var(--ink); line-height: 0.9; text-align: right; }

h2 { margin: 0; font-size: var(--name-height); font-weight: 400; font-style: italic; line-height: 1; }

.stage, .room { grid-area: stage; color: var(--ink); }

.key { grid-area: key; display: flex; gap: 0.5rem; font-size: 0.8rem; white-space: nowrap; }
.key span { display: flex; align-items: center; gap: 0.35rem; min-width: 0; }
.key span::before { content: ""; width: 1.3rem; min-width: 0.5rem; }

.of-calf::before { border-top: 1.5px solid var(--ink); }
.of-mother::before { border-top: 3px solid var(--pigment); }

.milestones {
  grid-area: milestones;
  display: grid;
  grid-template: repeat(3, minmax(0, 1fr)) / minmax(0, 1fr);
  gap: 0.25rem;
}

.milestones button {
  display: flex;
  align-items: center;
  gap: 0.5rem;
  padding: 0 0.8rem 0 0.6rem;
  line-height: 0.9;
}

.milestones button::before {
  content: "";
  flex: none;
  width: 0.7rem;
  height: 0.7rem;
  border: 1px solid var(--pigment);
  border-radius: 50%;
}

.milestones .passed::before { background: var(--pigment); }

time { margin-left: auto; }

.row {
  order: -1;
  grid-template-columns: minmax(0, 8fr) minmax(0, 5fr);
  align-content: start;
  row-gap: 0.3rem;
  height: calc(var(--control-height) + var(--closer-height));
  reading-flow: grid-order;
}

.closer { grid-column: 1 / -1; order: 1; }
