header { display: flex; align-items: center; gap: 0.25rem; }
h2 { flex: 1; min-width: 0; overflow-wrap: anywhere; }

.clause {
  --tone: var(--primary-text);
  --wash: var(--selected);
  display: grid;
  flex: 1;
  grid-template-columns: minmax(0, 1fr) auto;
  align-items: start;
  gap: 0.3rem 0;
  padding-block: 0.25rem;
}

.clause.leaves-out { --tone: var(--destructive); --wash: var(--destructive-soft); }
.sentence, .age { display: flex; flex-wrap: wrap; gap: 0.25rem; }
.outcome { grid-column: 1 / -1; color: var(--muted-foreground); }
.outcome b { color: var(--tone); }

/* Each part is only as wide as its words, so that together they read as a sentence. */
select, input {
  field-sizing: content;
  width: auto;
  max-width: 100%;
  height: 1.8rem;
  min-height: 0;
  padding: 0 1.15rem 0 0.45rem;
  background-color: var(--secondary);
  background-image: conic-gradient(from -45deg at 50% 100%, var(--input) 90deg, transparent 0);
  background-position: right 0.4rem center;
  background-size: 8px 4px;
  border-color: transparent;
  box-shadow: none;
}

:is(select, input):hover { border-color: var(--tone); }
select { cursor: pointer; }
input { width: 3.2rem; padding-inline-end: 0.2rem; background-image: none; }
.who { color: var(--tone); font-weight: 600; background-color: var(--wash); }
