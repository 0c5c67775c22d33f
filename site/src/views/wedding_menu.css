.commands { display: grid; gap: 0.15rem; }
.commands small { padding: 0 0.6rem 0.4rem; white-space: normal; }
.commands :global(button) { justify-content: start; }
.welcome { margin: 0; color: var(--muted-foreground); }
.welcome b { margin-inline-end: 0.4rem; color: var(--foreground); font: 400 1.25rem var(--font-heading); }
