section {
  grid-area: clock;
  z-index: 1;
  align-self: end;
  display: grid;
  grid-template: "time" "caption" / minmax(0, 1fr);
  gap: 0.6rem;
  max-width: 19rem;
  padding-bottom: var(--edge);
}

.time { grid-area: time; width: 5ch; color: var(--ink); font-size: 2.8rem; line-height: 1; }
.caption, .room { grid-area: caption; }

input { width: 100%; }

.row { grid-template-columns: minmax(0, 6rem) minmax(0, 8rem); }

@media (width < 62.5rem) and (height >= 37.5rem) and (aspect-ratio < 11 / 8), (width < 40rem) {
  section {
    grid-template: "time caption" / auto minmax(0, 1fr);
    align-items: center;
    gap: 0.2rem 0.5rem;
    max-width: none;
    padding-bottom: 0;
  }

  input, .row { grid-column: 1 / -1; }

  .time { font-size: 2.2rem; }
  .caption, .room { font-size: 0.9rem; }
}

@media (width < 15rem) {
  section { grid-template: "time" "caption" / minmax(0, 1fr); }
}

@media (width >= 40rem) and (height < 37.5rem) {
  section { gap: 0.3rem; max-width: 19rem; padding-bottom: var(--edge); }

  .time { font-size: 2.2rem; }
  .row { grid-template-columns: minmax(0, 3fr) minmax(0, 4fr); }
}
