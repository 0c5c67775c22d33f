.guest { display: flex; flex-wrap: nowrap; }
.guest b { font-weight: 500; white-space: nowrap; }
.guest:hover b { text-decoration: underline; }
