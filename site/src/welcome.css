.welcome {
  display: grid;
  grid-template-columns: minmax(0, 52rem) 26rem;
  gap: 2.5rem;
  place-content: center;
  align-items: center;
  min-height: calc(100dvh - 3.2rem);
  padding: 0.5rem 2.5rem 2.5rem;
}

.sample { rotate: -1.6deg; box-shadow: var(--lifted); }
.sample :global(svg) { display: block; width: 100%; height: auto; }

form { display: grid; gap: 0.9rem; padding: 1.6rem; }
h2 { margin: 0; color: var(--wine); font: 700 1.9rem/1.1 var(--font-heading); }
p { margin: 0; font: 1.1rem/1.35 var(--font-heading); }
small { color: var(--faded-ink); }
small.danger { color: var(--wine); font-weight: 700; }
.primary { width: 100%; height: 2.9rem; font-size: 1.05rem; }

.fields { display: grid; grid-template-columns: minmax(0, 1fr) 4.6rem 6.4rem; gap: 0.6rem; margin-bottom: -0.5rem; }
.fields label { white-space: nowrap; }
.fields input { width: 100%; min-width: 0; }
.notes { display: grid; }

.faces { display: grid; grid-template-columns: repeat(6, minmax(0, 1fr)) auto; gap: 0.45rem; align-items: center; }
.face { padding: 0; overflow: hidden; border-radius: 50%; background: #e9dcc0; cursor: pointer; }
.face :global(svg) { display: block; width: 100%; height: auto; }
.face[aria-pressed="true"] { background: #f6d98a; box-shadow: 0 0 0 3px var(--wine); }

@media (max-width: 60rem) {
  .welcome { grid-template-columns: minmax(0, 34rem); gap: 1.2rem; padding: 0.5rem 1rem 1.5rem; }
  form { padding: 1.1rem; }
  h2 { font-size: 1.5rem; }
}

/* This fits 390 by 800, with a touch screen's larger fields and a message about each number. */
@media (max-width: 44rem) {
  .welcome { padding-bottom: 0.7rem; }
  .sample { justify-self: center; width: 78%; }
  form { gap: 0.7rem; }
  p { font-size: 1rem; }
}
