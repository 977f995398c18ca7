section {
  grid-area: clock;
  z-index: 1;
  align-self: end;
  display: grid;
  gap: 0.6rem;
  max-width: 19rem;
  padding-bottom: 2rem;
}

.time { color: var(--ink); font-size: 2.8rem; line-height: 1; }
.caption { min-height: 2lh; }

input { width: 100%; }

.row { grid-template-columns: 6rem 8rem; }

@media (width < 1000px) {
  section { max-width: none; padding-bottom: 0; }
}
