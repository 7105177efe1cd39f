.help { width: 48rem; max-width: calc(100vw - 2rem); background: var(--paper); color: var(--ink); }
h2 { margin: 0; outline: none; color: var(--wine); font: 700 1.7rem var(--font-heading); }
h3 { margin: 0; font: italic 700 1.2rem var(--font-heading); }
ul + h3 { margin-top: 0.8rem; }
p, ul { margin: 0.4rem 0 0; font-size: 0.92rem; line-height: 1.4; }
ul { padding-left: 1.1rem; }

.topics {
  display: grid;
  grid-template-columns: repeat(auto-fit, minmax(15rem, 1fr));
  gap: 1.1rem 2rem;
  margin-block: 0.8rem 1.1rem;
}
