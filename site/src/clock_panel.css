section {
  grid-area: clock;
  z-index: 1;
  align-self: end;
  display: grid;
  grid-template: "time" "caption" / minmax(0, 1fr);
  gap: 0.6rem;
  max-width: 19rem;
  padding-bottom: var(--edge);
}

.time { grid-area: time; width: 5ch; color: var(--ink); font-size: 2.8rem; line-height: 1; }
.caption, .room { grid-area: caption; }

input { width: 100%; }

.row { grid-template-columns: minmax(0, 6rem) minmax(0, 8rem); }

@media (width < 62.5rem) {
  section { max-width: none; padding-bottom: 0; }
}

@media (width < 37.5rem) {
  section { gap: 0.2rem 0.5rem; }

  .time { font-size: 2.2rem; }
  .caption, .room { font-size: 0.9rem; }
}

@media (15rem <= width < 37.5rem) {
  section { grid-template: "time caption" / auto minmax(0, 1fr); align-items: center; }
  input, .row { grid-column: 1 / -1; }
}

@media (width >= 40rem) and (height < 37.5rem) {
  section { gap: 0.3rem; max-width: 19rem; padding-bottom: var(--edge); }

  .time { font-size: 2.2rem; }
  .row { grid-template-columns: minmax(0, 3fr) minmax(0, 4fr); }
}
