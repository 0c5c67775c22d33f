.summary { display: grid; gap: 0.4rem; overflow-wrap: anywhere; }
.summary p { margin: 0; }
.unneeded { visibility: hidden; }
