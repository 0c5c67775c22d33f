.stack { --gap: 1.25rem; }
header { display: flex; align-items: start; justify-content: space-between; gap: 1rem; }
h2 { font-size: 1.9rem; overflow-wrap: anywhere; }
