.welcome {
  position: absolute;
  z-index: 2;
  inset: 3% 0 auto;
  display: grid;
  justify-items: center;
  gap: 0.6em;
  width: fit-content;
  margin: 0 auto;
  padding: 0.9em 1.6em;
  font-size: max(1.55cqw, 0.75rem);
  text-align: center;
  background: #1b1538;
  border: 1px solid #f0c05a66;
  border-radius: 1em;
  box-shadow: 0 0.5em 1.5em #0006;
}

p { margin: 0; font-family: var(--font-heading); font-style: italic; line-height: 1.25 }
.choice { display: flex; align-items: center; gap: 1rem; color: var(--brass); font-size: 0.95rem }
.segmented, .puzzles { background: var(--velvet) }
button { color: var(--cream) }
button[aria-pressed="true"] { color: var(--night); background: var(--brass) }

/* On a small board there's room only for the choice, above the hopper and clear of the advice. */
@container (max-width: 48rem) {
  .welcome { inset: 0 0 auto 46%; padding: 0.1em; border: 0; border-radius: var(--radius) }
  .choice { flex-wrap: wrap; justify-content: center; row-gap: 0 }
  :global(main:not(.tall)) :is(button, #best) { font-size: 0.75rem }
  #best { order: 1 }
  p { display: none }
}

:global(.tall) .welcome { inset: 0 0 auto; padding: 0.1em; border: 0; border-radius: var(--radius) }
:global(.tall) p { display: none }
