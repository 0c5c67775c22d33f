input { width: 14rem; }
.toolbar .segmented { flex-wrap: wrap; }
.cards { display: grid; grid-template-columns: repeat(auto-fill, minmax(min(100%, 20rem), 1fr)); gap: 1.5rem; }

/* The cards in a row end level, however long the lists under them are. */
.household { display: grid; grid-template: subgrid / minmax(0, 1fr); grid-row: span 2; gap: 0.6rem; }
.no-card p { align-content: center; margin: 0; padding: 2rem; text-align: center; border: 1px dashed var(--input); }
footer { --gap: 0.4rem; align-content: start; justify-content: center; }
.marking { flex-basis: 100%; justify-content: center; }
.changes { margin: 0; font-size: 0.9rem; overflow-wrap: anywhere; }

@media print {
  header, footer, .alert, .toolbar, .empty, .household.no-card { display: none; }
  .cards { display: block; font-size: 1.3rem; }
  .household { display: block; max-width: 36rem; margin-inline: auto; break-after: page; }
}
