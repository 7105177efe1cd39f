/* The pack comes first for the Tab key, but is shown below the album. */
.board {
  display: grid;
  grid-template: "album" minmax(0, 1fr) "pack" auto / minmax(0, 1fr);
  gap: 1rem;
  min-height: 0;
}

.pack { grid-area: pack; }
.aims { grid-area: aims; display: none; }
.album { grid-area: album; display: flex; flex-direction: column; overflow: hidden; }
.tree { flex: 1; min-height: 0; padding: 0; }

.prompt {
  display: flex;
  align-items: center;
  justify-content: center;
  gap: 0.4rem;
  min-height: 3.3rem;
  padding: 0.3rem 1rem;
  background: #efe3c8;
}

.prompt p { flex: 1; margin: 0; font: 1.1rem/1.2 var(--font-heading); }

.prompt button:not(.primary, .ghost) { background: var(--paper); box-shadow: 0 0 0 1px var(--twig); }

.marriages { gap: 0.7rem; background: var(--paper); color: var(--ink); }
.marriages h2 { color: var(--wine); font: 700 1.4rem var(--font-heading); }
.marriages button { width: 100%; }
.couple:not(:hover) { background: #efe3c8; }
.couple { display: grid; gap: 0.1rem; height: auto; padding: 0.7rem 1rem; white-space: normal; }
.couple strong { font: 700 1.15rem var(--font-heading); }
.couple span { font-weight: 400; text-wrap: balance; }

/* The board fills a narrow screen, and has the goals between the album and the pack. */
@media (max-width: 60rem) {
  .board {
    grid-template: "album" minmax(0, 1fr) "aims" auto "pack" auto / minmax(0, 1fr);
    gap: 0.7rem;
    height: max(39rem, 100svh - 6rem);
  }

  .aims { display: block; }
}

@media (max-width: 44rem) {
  /* The zoom buttons' strip takes nothing from the tree. */
  .board { height: max(41rem, 100svh - 5rem); gap: 0.5rem; }
  .prompt { flex-wrap: wrap; justify-content: end; gap: 0 0.4rem; padding-inline: 0.7rem; }
  .prompt p { flex-basis: 100%; min-height: 2.4em; font-size: 0.98rem; }
}
