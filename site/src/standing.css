.standing { display: flex; flex-direction: column; gap: 0.7rem; min-height: 0; overflow-y: auto; }
section { flex: none; padding: 0.7rem 1rem; }
section:nth-child(2) { flex-grow: 1; }
p, ul { margin: 0; padding: 0; list-style: none; }

h2 {
  margin: 0 0 0.35rem;
  color: var(--faded-ink);
  font: 700 0.72rem var(--font-sans);
  letter-spacing: 0.1em;
  text-transform: uppercase;
}

.score { display: flex; align-items: center; justify-content: space-between; font-family: var(--font-heading); }
.score strong { color: var(--wine); font-size: 2.8rem; line-height: 1; }
.seats { display: grid; width: 8rem; font-size: 0.95rem; text-align: center; }
.chair { fill: none; stroke: var(--twig); stroke-width: 1.3; stroke-linecap: round; }
.chair.taken { fill: var(--wine); stroke: var(--wine); }

.key {
  display: grid;
  grid-template-columns: 1fr 1fr;
  margin-top: 0.4rem;
  padding-top: 0.4rem;
  border-top: 1px solid #e2d4b4;
  font-size: 0.8rem;
}

.key b { color: var(--leaf); }

.goals { display: grid; gap: 0.65rem; }
.goals li { display: grid; grid-template-columns: auto 1fr auto; gap: 0.1rem 0.5rem; font-size: 0.85rem; line-height: 1.25; }
.title, .reward { font: 700 1.08rem/1.2 var(--font-heading); }
.reward { grid-column: 3; color: var(--wine); }
.wording { grid-column: 1 / 3; }
.reward, .steps { text-align: right; }
.counted, .hint { grid-column: 1 / -1; color: var(--faded-ink); font: italic 0.88rem/1.2 var(--font-heading); }
.meter { grid-column: 1 / -1; display: flex; gap: 3px; margin-top: 0.1rem; }
.meter i { flex: 1; height: 6px; border-radius: 3px; background: #e2d4b4; transition: background 0.5s; }
.meter .filled { background: var(--wine); }
.met .filled { background: var(--leaf); }
.met .reward { color: var(--leaf); }

.strip { display: flex; gap: 0.3rem; }

.strip li {
  position: relative;
  flex: auto;
  display: grid;
  margin: 0;
  padding: 0.2rem 0.3rem;
  border-radius: 8px;
  background: var(--paper);
  color: var(--ink);
  font-size: 0.8rem;
  line-height: 1.2;
  text-align: center;
}

.strip strong { font: 700 0.88rem/1.2 var(--font-heading); }
.strip .met { color: var(--leaf); }
.strip .star { position: absolute; inset: auto auto 0.2rem 0.5rem; }
.strip li:has(.star) { background: var(--wine); color: white; box-shadow: 0 0 0 2px #f3c65a; }

.goals .star { color: var(--wine); font-size: 1rem; line-height: 1.2; }
.goals li:has(.star) { border-radius: 2px; background: #f8e3a8; box-shadow: 0 0 0 4px #f8e3a8; }

.rival { display: grid; grid-template-columns: 2.6rem 1fr; gap: 0 0.6rem; font-size: 0.8rem; line-height: 1.25; }
.rival + .rival { margin-top: 0.5rem; }
.rival :global(svg) { grid-row: span 2; width: 2.6rem; height: 2.6rem; clip-path: circle() content-box; background: #e9dcc0; }
.rival strong { font: 700 1rem var(--font-heading); }
.news { color: var(--faded-ink); font: italic 0.92rem/1.15 var(--font-heading); }
