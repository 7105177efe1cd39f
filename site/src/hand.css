.hand {
  display: grid;
  grid-auto-columns: minmax(0, 9.5rem);
  grid-auto-flow: column;
  justify-content: center;
  gap: 0.7rem;
  margin: 0;
  padding: 0;
  list-style: none;
  outline: none;
}

.role-parent { --suit: #6b4a86; }
.role-child { --suit: #2b7350; }
.role-sibling { --suit: #2f6494; }
.role-spouse { --suit: #a4405c; }
.role-second_spouse { --suit: #a3561a; }

.relative {
  display: grid;
  grid-template: "role" auto "picture" clamp(3.6rem, 10vh, 6.5rem) "names" auto "worth" auto / 100%;
  place-items: stretch;
  gap: 0;
  width: 100%;
  padding: 0 0 0.3rem;
  overflow: hidden;
  border-radius: 8px;
  background: var(--paper);
  color: var(--ink);
  box-shadow: var(--lifted);
  font-family: var(--font-heading);
  text-align: center;
  white-space: nowrap;
  cursor: pointer;
}

.relative:hover { translate: 0 -4px; }
.relative:focus-visible { outline: 3px solid white; outline-offset: 2px; }
.relative[aria-pressed="true"] { translate: 0 -8px; box-shadow: 0 0 0 4px #f3c65a, var(--lifted); }

.role {
  padding: 0.25rem 0 0.3rem;
  background: var(--suit);
  color: white;
  font-size: 1rem;
  font-weight: 700;
  line-height: 1.05;
}

.role small { display: block; color: inherit; font-size: 0.75rem; font-style: italic; font-weight: 400; }

/* A card is an old print. People get their color when they join a family. */
.picture {
  grid-area: picture;
  display: flex;
  justify-content: center;
  margin: 0.35rem 0.35rem 0;
  overflow: hidden;
  border-radius: 3px;
  background: radial-gradient(#c4c4c4, #8e8e8e);
  filter: grayscale(1) sepia(0.6) contrast(1.05);
}

.picture :global(svg) { flex: none; height: 100%; margin-inline: -0.7rem; }

.age {
  grid-area: picture;
  z-index: 1;
  place-self: end start;
  width: 1.9rem;
  margin: 0 0 0.15rem 0.5rem;
  border-radius: 50%;
  background: var(--paper);
  color: var(--suit);
  font-size: 1.05rem;
  font-weight: 700;
  line-height: 1.9rem;
}

.names { margin-top: 0.15rem; font-size: 1rem; font-weight: 700; line-height: 1.25; }
.worth { color: var(--faded-ink); font: 700 0.78rem/1.25 var(--font-sans); }
.ahead { color: var(--leaf); }
.starred { color: var(--wine); }

.misfit { --suit: #6c665e; background: #d9d3c5; }
.misfit .worth { color: #57504a; }
.misfit .picture { opacity: 0.5; }

@media (prefers-reduced-motion: no-preference) {
  .relative { transition: translate 0.15s, box-shadow 0.15s; }
  li { animation: deal 0.35s ease-out backwards; }
}

@keyframes deal { from { opacity: 0; transform: translateY(2rem) rotate(4deg); } }

@media (max-width: 70rem) {
  .role, .names { font-size: 0.88rem; }
}

@media (max-width: 44rem) {
  .hand { grid-template-columns: repeat(3, minmax(0, 1fr)); grid-auto-flow: row; gap: 0.5rem; }
  .relative { grid-template-rows: auto 2.9rem auto auto; }
  .age { width: 1.6rem; font-size: 0.95rem; line-height: 1.6rem; }
  .relative[aria-pressed="true"] { translate: 0 -3px; }
}
