.roll {
  display: grid;
  flex: none;
  grid-template-columns: auto minmax(0, 1fr);
  align-items: baseline;
  gap: 0.3rem 1rem;
  max-height: 40%;
  padding: 0.6rem 1rem;
  overflow-y: auto;
  outline-offset: -2px;
}

h3 {
  margin: 0;
  color: var(--faded-ink);
  font: 700 0.72rem var(--font-sans);
  letter-spacing: 0.1em;
  text-transform: uppercase;
}

ol { display: flex; flex-wrap: wrap; gap: 0 1.2rem; margin: 0; padding: 0; list-style: none; }
li { margin: 0; font: 1rem/1.25 var(--font-heading); overflow-wrap: anywhere; }

/* On a narrow screen the page scrolls, and the buttons stay next to the photograph. */
@media (max-width: 60rem) {
  .roll { order: 1; max-height: none; }
}

@media (max-width: 44rem) {
  .roll { grid-template-columns: minmax(0, 1fr); gap: 0.1rem; }
  h3:not(:first-child) { margin-top: 0.4rem; }
}
