section {
  grid-area: clock;
  z-index: 1;
  align-self: end;
  display: grid;
  gap: 0.6rem;
  max-width: 19rem;
  padding-bottom: var(--edge);
}

.time { color: var(--ink); font-size: 2.8rem; line-height: 1; }
.caption { min-height: 2lh; }

input { width: 100%; }

.row { grid-template-columns: 6rem 8rem; }

@media (width < 1000px) {
  section { max-width: none; padding-bottom: 0; }
}

@media (width < 600px) {
  section { grid-template-columns: 5.6rem 1fr; align-items: center; gap: 0.2rem 0.5rem; }
  input, .row { grid-column: 1 / -1; }

  .time { font-size: 2.2rem; }
  .caption { display: grid; align-items: center; min-height: 2.5rem; font-size: 0.9rem; }
}

@media (width < 380px) {
  .caption { min-height: 3.75rem; }
}

@media (width >= 640px) and (height < 600px) {
  section { gap: 0.3rem; max-width: 19rem; padding-bottom: var(--edge); }

  .time { font-size: 2.2rem; }
  .row { grid-template-columns: 3fr 4fr; }
}
