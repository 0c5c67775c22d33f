.choice {
  justify-content: start;
  height: auto;
  margin: -0.3rem -0.4rem;
  padding: 0.3rem 0.4rem;
  font-size: 0.82rem;
  font-weight: 400;
  text-align: start;
}

.choice > :global(svg) { width: 0.8rem; color: var(--input); }
.reason { color: var(--foreground); }
[data-status="uninvited"] .reason, [data-status="excluded"] .reason { color: var(--status-ink); }

.mark {
  display: grid;
  flex: none;
  place-items: center;
  width: 1.15rem;
  height: 1.15rem;
  color: var(--status-ink);
  background: var(--status-fill);
  border: 1.5px solid var(--status-edge);
  border-radius: 50%;
}

.mark :global(svg) { width: 0.7rem; height: 0.7rem; stroke-width: 3.5; }
