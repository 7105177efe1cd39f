.results {
  display: grid;
  grid-template: "gallery verdict" auto "gallery breakdown" minmax(0, 1fr) / minmax(0, 1fr) 21rem;
  gap: 0.7rem 1rem;
  height: calc(100dvh - 3.2rem);
  min-height: 33rem;
  padding: 0 1rem 1rem;
}

section { padding: 0.9rem 1rem; }

.verdict { grid-area: verdict; display: grid; gap: 0.6rem; }
.verdict h2 { margin: 0; outline: none; color: var(--wine); font: 700 1.55rem/1.15 var(--font-heading); }
.verdict :global(:is(td, th)) { height: auto; padding-block: 0.3rem; background: var(--paper); }
.verdict :global(td:last-child) { font-weight: 700; }

.gallery { grid-area: gallery; display: flex; flex-direction: column; overflow: hidden; }
.print { flex: 1; min-height: 0; padding: 0; }
.print :global(#photo) { width: 100%; height: 100%; padding: 0.6rem; filter: drop-shadow(0 2px 4px rgb(60 40 10 / 0.45)); }
.tools { display: flex; flex-wrap: wrap; gap: 0.3rem; padding: 0.35rem 1rem; background: var(--manila); }
.segmented { margin-right: auto; }

.breakdown { grid-area: breakdown; overflow-y: auto; }
.breakdown h3 { margin: 0; font: italic 700 1.2rem var(--font-heading); }
.breakdown :global(li:not(.met) .reward) { color: var(--faded-ink); text-decoration: line-through; }
.relatives { margin: 0.3rem 0 0.7rem; padding: 0 0 0.6rem; border-bottom: 1px solid #e2d4b4; font-size: 0.88rem; }
.relatives li { display: flex; justify-content: space-between; margin: 0; }
.relatives b { color: var(--leaf); }

.sent-home { margin-top: 0.7rem; padding-top: 0.5rem; border-top: 1px solid #e2d4b4; }
.sent-home h4 { margin: 0; color: var(--faded-ink); font: 700 0.72rem var(--font-sans); letter-spacing: 0.1em; text-transform: uppercase; }
.sent-home ul { display: flex; flex-wrap: wrap; gap: 0 1.2rem; margin: 0.2rem 0 0; padding: 0; list-style: none; }
.sent-home li { margin: 0; font: 1rem/1.25 var(--font-heading); }

@media (prefers-reduced-motion: no-preference) {
  .print :global(#photo) { animation: develop 1.3s ease-out; }
}

@keyframes develop {
  from { opacity: 0.15; filter: sepia(1) brightness(1.8) blur(3px); }
  45% { opacity: 1; filter: sepia(1); }
}

@media (max-width: 60rem) {
  /* Below the photograph's list, the verdict would scroll the photograph away as it took the focus. */
  .results { grid-template: "verdict" "gallery" "breakdown" / minmax(0, 1fr); height: auto; padding-inline: 0.5rem; }
  .print { flex: none; height: 78vw; }
  .tools { gap: 0; padding-inline: 0.4rem; }
}
