.occasions {
  display: flex;
  flex: 1;
  flex-wrap: wrap;
  align-items: stretch;
  gap: 0.75rem;
  overflow: visible;
  border: 0;
  box-shadow: none;
}

.occasions :global([role="tab"]) {
  display: grid;
  grid-template-columns: minmax(0, 1fr);
  align-content: start;
  gap: 0.15rem;
  flex: 1 1 10rem;
  min-width: 0;
  max-width: 23rem;
  height: auto;
  margin: 0;
  padding: 0.7rem 1rem;
  color: var(--foreground);
  text-align: start;
  background: var(--card);
  border: 1px solid var(--border);
  border-radius: var(--panel-radius);
}

.occasions :global([role="tab"]:hover) { border-color: var(--ring); }

.occasions :global([role="tab"][aria-selected="true"]) {
  background: var(--selected);
  border-color: var(--ring);
  box-shadow: 0 0 0 1px var(--ring);
}

small { color: var(--muted-foreground); font-weight: 400; white-space: nowrap; }
.title, .figures { display: flex; align-items: baseline; gap: 0.6rem; }
.figures { flex-wrap: wrap; row-gap: 0; }
.name { flex: 1; overflow: hidden; font-weight: 600; text-overflow: ellipsis; }
.total { font: 400 2.1rem/1.1 var(--font-heading); font-variant-numeric: lining-nums; }
.room { display: flex; align-items: center; gap: 0.6rem; }
.bar { flex: 1; height: 5px; overflow: hidden; background: var(--accent); border-radius: 3px; }
.bar span { display: block; height: 100%; background: var(--ring); transition: width 0.3s; }
.over .bar span { background: var(--destructive); }
.over small { color: var(--destructive); font-weight: 600; }

@media (width < 48rem) {
  .title small { display: none; }
}
