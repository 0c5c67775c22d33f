.stack { --gap: 1.25rem; }
header { display: flex; align-items: start; justify-content: space-between; gap: 1rem; }
h2 { font-size: 1.9rem; overflow-wrap: anywhere; }
section { display: grid; gap: 0.6rem; }
.actions { padding-top: 1.25rem; border-top: 1px solid var(--border); }
li :global(.choice) { max-width: 100%; white-space: normal; }
