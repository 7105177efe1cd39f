.notice { display: flex; align-items: center; gap: 0.7rem; padding: 0.25rem 1rem; background: var(--manila); }
.notice.warns { background: var(--caution); }
.step { flex: none; padding: 0.15rem 0.7rem; border-radius: 1rem; background: var(--leaf); color: white; font-size: 0.9rem; }
.step.who-goes { border-radius: 3px; background: var(--rust); }
.at-stake { margin: 0; font-size: 0.9rem; font-weight: 600; line-height: 1.2; }

.prompt {
  display: flex;
  align-items: center;
  justify-content: center;
  gap: 0.4rem;
  min-height: 3.3rem;
  padding: 0.3rem 1rem;
  background: var(--manila);
}

.words { flex: 1; display: grid; align-items: center; font: 1.1rem/1.2 var(--font-heading); }
.words > * { grid-area: 1 / 1; margin: 0; text-wrap: pretty; }
.words span { visibility: hidden; }

/* With a fourth button, the words may need a row of their own. */
.prompt.under-notice { flex-wrap: wrap; justify-content: end; row-gap: 0; }
.under-notice .words { min-width: min(100%, 28rem); min-height: 2.4em; }

.prompt button:not(.primary, .ghost) { background: var(--paper); box-shadow: 0 0 0 1px var(--twig); }

@media (max-width: 44rem) {
  .prompt { flex-wrap: wrap; justify-content: end; gap: 0 0.4rem; padding-inline: 0.7rem; }
  .words { flex-basis: 100%; min-height: 2.4em; font-size: 0.98rem; }
  .prompt:not(.under-notice) .words { align-items: start; }
  .prompt:has(:global(.primary)) :global(button) { padding-inline: 0.4rem; font-size: 0.8rem; }
  .notice { padding: 0 0.7rem; }
  .at-stake { padding-block: 0.2rem; font-size: 0.8rem; }

  /* The step is named in the zoom buttons' strip, by its place in the board's album. */
  .step { position: absolute; inset: 2.7rem auto auto 0.7rem; }
}

/* Tabs are taller on a touch screen. */
@media (max-width: 44rem) and (pointer: coarse) {
  .step { top: 3.5rem; }
}
