.topics { display: grid; gap: 1rem; }
.status { white-space: normal; }

@media (width >= 56rem) {
  .topics { grid-template-columns: 1fr 1fr; grid-template-rows: auto auto auto auto 1fr; align-items: start; }
  section:first-child { grid-column: 1 / -1; }

  /* The siblings are usually the longest list, so they get a column to themselves. */
  section:nth-child(3) { grid-row: span 4; }
}
