input { width: 14rem; }
.cards { display: grid; grid-template-columns: repeat(auto-fill, minmax(min(100%, 20rem), 1fr)); gap: 1.5rem; }
.household { display: grid; grid-template-rows: 1fr auto; gap: 0.4rem; }
.unsent p { align-content: center; margin: 0; padding: 2rem; text-align: center; border: 1px dashed var(--input); }
footer { justify-content: center; }

@media print {
  header, footer, .household.unsent { display: none; }
  .cards { display: block; font-size: 1.3rem; }
  .household { max-width: 36rem; margin-inline: auto; break-after: page; }
}
