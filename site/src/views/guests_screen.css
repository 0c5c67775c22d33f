.guest { display: flex; flex-wrap: nowrap; }
.guest b { font-weight: 500; }
.guest:hover b { text-decoration: underline; }
