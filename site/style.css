@import "stet/look";

@palette { color: #9c3b2e; gray: warm }

/* The page is a green baize table, with an album and some cards on it. */
:root {
  --baize: #1f3d36;
  --paper: #faf3e3;
  --manila: #efe3c8;
  --ink: #33261d;
  --faded-ink: #6b5845;
  --twig: #a08a68;
  --gold: #c8962e;
  --wine: #9c3b2e;
  --leaf: #2b7350;
  --rust: #c2540a;
  --caution: #ffd84d;
  --lifted: 0 2px 3px rgb(0 0 0 / 0.25), 0 8px 20px rgb(0 0 0 / 0.22);
  --font-heading: "Iowan Old Style", "Palatino Linotype", Palatino, Georgia, "Liberation Serif", serif;
}

/* `only` declines a browser's automatic dark mode, where that's allowed. */
:root, .light { color-scheme: only light; }

.studio {
  min-height: 100dvh;
  background: radial-gradient(ellipse at 40% 30%, #2c554a, var(--baize) 75%);
}

.paper {
  background: var(--paper);
  color: var(--ink);
  border-radius: 10px;
  box-shadow: var(--lifted);
}

.paper [role="tablist"] { flex: none; padding-inline: 1rem; }
.paper .zoomable-frame { background: none; }

/* The tree's own paper would cover the frame's focus ring, so that's drawn again on top. */
.paper .zoomable-frame::after { content: ""; position: absolute; inset: 0; outline: inherit; outline-offset: inherit; pointer-events: none; }

/* So that they cover nobody, the zoom buttons go beside the tabs, or else in a strip below them. */
.paper .zoomable-buttons { inset: -2.2rem 0.5rem auto auto; }

@media (max-width: 44rem) {
  .paper [role="tablist"] { margin-bottom: 2.4rem; }
}

@keyframes fade-in { from { opacity: 0; } }
