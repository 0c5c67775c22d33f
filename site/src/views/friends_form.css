.summary { display: grid; gap: 0.4rem; overflow-wrap: anywhere; }
.summary p { margin: 0; }
.group-note { margin-top: -0.75rem; }
.unneeded { visibility: hidden; }
