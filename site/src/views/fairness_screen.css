.topics { display: grid; gap: 1rem; }

@media (width >= 56rem) {
  .topics { grid-template-columns: 1fr 1fr; }
}
