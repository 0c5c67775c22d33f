.strip { display: flex; gap: 0.75rem; }

.add {
  flex: none;
  flex-direction: column;
  height: auto;
  color: var(--muted-foreground);
  border: 1px dashed var(--input);
  border-radius: var(--panel-radius);
}

.workspace { display: grid; grid-template-columns: minmax(0, 1fr); align-items: start; gap: 1rem; }
.controls { display: grid; grid-template-columns: minmax(0, 1fr); gap: 1rem; }

@media (width < 48rem) {
  .strip { flex-direction: column; }
  .add { flex-direction: row; padding-block: 0.5rem; }
}

@media (width >= 60rem) {
  .workspace { grid-template-columns: clamp(24rem, 32vw, 30rem) minmax(0, 1fr); }
  .workspace > :global(.map) { position: sticky; top: 4rem; }
}
