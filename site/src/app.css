.masthead {
  display: flex;
  flex-wrap: wrap;
  align-items: center;
  gap: 0.1rem 1.5rem;
  min-height: 3.2rem;
  padding: 0.3rem 1rem;
  color: var(--paper);
}

.masthead h1 { margin: 0; color: inherit; font: italic 700 1.45rem var(--font-heading); }
.masthead p { margin: 0; color: #cfe0d2; font-size: 0.9rem; }
.menu { display: flex; align-items: center; gap: 0.5rem; margin-left: auto; color: #cfe0d2; font-size: 0.85rem; }
.menu button { background: rgb(255 255 255 / 0.12); color: var(--paper); }
.menu button:hover { background: rgb(255 255 255 / 0.22); }
.menu button:focus-visible { outline-color: white; }

.draft {
  display: grid;
  grid-template: minmax(0, 1fr) / minmax(0, 1fr) 19.5rem;
  gap: 1rem;
  height: calc(100dvh - 3.2rem);
  min-height: 33rem;
  padding: 0 1rem 1rem;
}

@media (max-width: 60rem) {
  .draft { grid-template: auto auto / minmax(0, 1fr); height: auto; padding-inline: 0.5rem; }
}

@media (max-width: 44rem) {
  .masthead { gap: 0.1rem 0.5rem; padding-inline: 0.6rem; }
  .masthead h1 { flex: 1 1 6rem; font-size: 1rem; line-height: 1.05; }
  .masthead p { order: 1; width: 100%; font-size: 0.8rem; }
  .menu { gap: 0.3rem; font-size: 0.75rem; }
}
