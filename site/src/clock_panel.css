section {
  z-index: 1;
  display: grid;
  grid-template: "time" "caption" / minmax(0, 1fr);
  gap: 0.6rem;
}

.time { grid-area: time; width: 5ch; color: var(--ink); font-size: 2.8rem; line-height: 1; }
.caption, .room { grid-area: caption; }

input { width: 100%; }

.row { grid-template-columns: minmax(0, 6rem) minmax(0, 8rem); }
