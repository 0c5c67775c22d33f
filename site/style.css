@import "stet/look";

@palette { color: #2f6b57; gray: warm }

:root {
  --font-heading: "Iowan Old Style", "Palatino Linotype", Palatino, Georgia, "Liberation Serif", serif;
  --panel-radius: 14px;
  --gutter: clamp(0.75rem, 2vw, 1.5rem);
  --paper: light-dark(#f8f5ee, #141311);
  --gold: light-dark(#94702e, #d4b374);
  --branch: light-dark(#c6bfb2, #57534b);
  --flag: #f2b134;
}

/* A guest's status has the same colors wherever it's drawn. */
[data-status] { --status-fill: var(--card); --status-edge: var(--input); --status-ink: var(--muted-foreground); }
[data-status="invited"] { --status-fill: var(--primary-text); --status-edge: var(--primary-text); --status-ink: var(--card); }
[data-status="brought"] { --status-fill: light-dark(#c4e5d6, #1f4638); --status-edge: var(--primary-text); --status-ink: var(--foreground); }
[data-status="excluded"] { --status-fill: var(--destructive-soft); --status-edge: var(--destructive); --status-ink: var(--destructive); }
[data-status="host"] { --status-fill: var(--gold); --status-edge: var(--gold); --status-ink: var(--card); }

body { background: var(--paper); }
h1.brand { min-width: 0; margin: 0; font: italic 400 clamp(1.1rem, 4.5vw, 1.45rem)/1.05 var(--font-heading); }
h1.brand span { overflow: hidden; padding-inline-end: 0.1em; text-overflow: ellipsis; }
h1.brand svg { padding: 0.3rem; color: var(--gold); background: none; }
h2 { margin: 0; font: 400 1.5rem/1.2 var(--font-heading); }
dialog > h2 { margin-bottom: 1rem; }
h3 { margin: 0; font: 400 1.2rem var(--font-heading); }

.shell > header { padding-inline: max(var(--gutter), (100% - 96rem) / 2 + var(--gutter)); }

.shell > main {
  display: grid;
  grid-template-columns: minmax(0, 1fr);
  align-content: start;
  gap: 1rem;
  width: 100%;
  max-width: 96rem;
  margin-inline: auto;
  padding: 1rem var(--gutter) 2rem;
}

.panel {
  --gap: 0.6rem;
  --background: var(--card);
  padding: clamp(0.85rem, 2vw, 1.25rem);
  background: var(--card);
  border: 1px solid var(--border);
  border-radius: var(--panel-radius);
  outline: none;
}

.finding { align-items: center; gap: 0.75rem; }
.finding > svg { flex: none; color: var(--warning); }
.finding :is(p, small) { margin: 0; white-space: normal; }
.finding > :is(button, .remedies) { max-width: 45%; }
.finding button { padding-block: 0.2rem; white-space: normal; }
.finding .remedies { display: flex; flex-wrap: wrap; justify-content: end; gap: 0.3rem; }
.finding.mild > svg { color: var(--input); }

.fields { display: grid; grid-template-columns: repeat(auto-fit, minmax(11rem, 1fr)); gap: 1rem; }
.fields .whole-row { grid-column: 1 / -1; }
.groups { --gap: 0.4rem; }

@media print {
  body { background: none; }
  .shell > header { display: none; }
}
