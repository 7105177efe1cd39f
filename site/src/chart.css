.chart {
  --offered: var(--leaf);
  display: block;
  width: 100%;
  height: 100%;
  text-anchor: middle;
  user-select: none;
}

.backing { fill: var(--paper); }

.descent, .marriage {
  fill: none;
  stroke: var(--twig);
  stroke-width: 2;
  stroke-linecap: round;
}

.marriage { stroke: var(--gold); stroke-width: 2.5; }
.rings { fill: var(--paper); fill-opacity: 0.6; stroke: var(--gold); stroke-width: 2; }

.mat { fill: #e9dcc0; }
.frame { fill: none; stroke: var(--twig); stroke-width: 2.5; }
.founder .mat { fill: #f6d98a; }
.founder .frame { stroke: var(--gold); stroke-width: 4.5; }

.name { fill: var(--ink); font-family: var(--font-heading); font-weight: 700; }
.label { fill: var(--faded-ink); font-family: var(--font-heading); font-style: italic; }

.target { fill: transparent; }
.person { outline: none; }
.open { cursor: pointer; }
.closed { cursor: not-allowed; }
.closed .portrait { filter: grayscale(0.8) contrast(0.55) brightness(1.2) sepia(0.4); }
.closed:focus-visible .frame { stroke: black; stroke-width: 5; }

.asks-who-goes { --offered: var(--rust); }
.halo { fill: none; stroke: var(--offered); stroke-width: 2.5; stroke-dasharray: 6 4.47; }
rect.halo { stroke-width: 3; stroke-dasharray: none; }
.open:is(:hover, :focus-visible) .halo { stroke-width: 5; stroke-dasharray: none; }
.gain rect { fill: var(--faded-ink); stroke: var(--paper); stroke-width: 2; }
.gain text { fill: white; font-size: 16px; font-weight: 700; }
.ahead rect, .asks-who-goes .gain rect { fill: var(--offered); }
.chart .gain.starred rect { fill: var(--wine); }
.loss rect { fill: var(--caution); stroke: var(--ink); stroke-width: 2; }
.loss text { fill: var(--ink); font-size: 20px; font-weight: 700; }
.ribbon rect { fill: var(--rust); }
.ribbon text { fill: white; font-size: 18px; font-weight: 700; }

@media (prefers-reduced-motion: no-preference) {
  .person, .rings { transition: transform 0.4s; }
  .descent, .marriage { transition: d 0.4s; animation: fade-in 0.7s; }
  .portrait { animation: arrive 0.55s cubic-bezier(0.3, 1.6, 0.5, 1); }
}

@keyframes arrive { from { transform: scale(0.2); opacity: 0; } }
