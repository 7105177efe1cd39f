/* The pack comes first for the Tab key, but is shown below the album. */
.board {
  display: grid;
  grid-template: "album" minmax(0, 1fr) "pack" auto / minmax(0, 1fr);
  gap: 1rem;
  min-height: 0;
}

.pack { grid-area: pack; }
.aims { grid-area: aims; display: none; }
.album { grid-area: album; position: relative; display: flex; flex-direction: column; overflow: hidden; outline: none; }

.marriages { gap: 0.7rem; background: var(--paper); color: var(--ink); }
.marriages h2 { color: var(--wine); font: 700 1.4rem var(--font-heading); }
.marriages button { width: 100%; }
.couple:not(:hover) { background: var(--manila); }
.couple { display: grid; gap: 0.1rem; height: auto; padding: 0.7rem 1rem; white-space: normal; }
.couple strong { font: 700 1.15rem var(--font-heading); }
.couple span { font-weight: 400; text-wrap: balance; }

/* The board fills a narrow screen, and has the goals between the album and the pack. */
@media (max-width: 60rem) {
  .board {
    grid-template: "album" minmax(0, 1fr) "aims" auto "pack" auto / minmax(0, 1fr);
    gap: 0.7rem;
    height: max(39rem, 100svh - 6rem);
  }

  .aims { display: block; }
}

@media (max-width: 44rem) {
  /* The zoom buttons' strip takes nothing from the tree. */
  .board { height: max(41rem, 100svh - 5rem); gap: 0.5rem; }
}
