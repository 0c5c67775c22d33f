.map { display: flex; flex-wrap: wrap; gap: 0.9rem 1.75rem; }
.trees, .clusters { display: flex; flex-wrap: wrap; align-content: start; gap: 1rem 1.75rem; min-width: 0; }
.trees { flex: 8 1 32rem; }
.crowded .trees { flex-basis: 100%; }
.crowded .clusters section { flex-basis: 25rem; }
.trees section { flex: 1 1 auto; max-width: 100%; }
.clusters { flex: 1 1 12rem; }
.clusters section { flex: 1 1 12rem; }
.pairs { display: flex; flex-wrap: wrap; align-items: start; }
.pairs :global(svg) { margin: 0; }

/* The zoom buttons go up beside the heading, where they can't cover anyone. */
.trees :global(div:has(> button)) {
  inset: -2.1rem 0 auto auto;
  padding-inline-start: 0.5rem;
  background: var(--card);
}

h3 {
  display: flex;
  align-items: center;
  gap: 0.6rem;
  margin: 0 0 0.25rem;
  font: italic 400 1.1rem var(--font-heading);
}

h3::after { content: ""; flex: 1; border-top: 1px solid var(--border); }

.legend {
  display: flex;
  flex: 1 0 100%;
  flex-wrap: wrap;
  gap: 0.25rem 1.1rem;
  margin: 0;
  padding: 0;
  color: var(--muted-foreground);
  font-size: 0.8rem;
}

.legend li { display: flex; align-items: center; gap: 0.4rem; margin: 0; }
.dot { width: 0.75rem; height: 0.75rem; background: var(--status-fill); border: 1.5px solid var(--status-edge); border-radius: 50%; }
.flagged { --status-fill: var(--flag); --status-edge: var(--flag); }
