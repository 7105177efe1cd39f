.ending :global(dialog) {
  inset-block: 50% 0;
  max-height: calc(50% - 1.5rem);
  margin-block: 1rem auto;
  padding: 1rem 1.2rem;
  background: var(--paper);
  color: var(--ink);
}

.above :global(dialog) { inset-block: 0 50%; margin-block: auto 1rem; }
.ending :global(h2) { color: var(--wine); font: 700 1.4rem var(--font-heading); }
.ending :global(p) { margin-bottom: 0; color: inherit; }
.ending :global(.confirm-buttons) { margin-top: 0.8rem; }
