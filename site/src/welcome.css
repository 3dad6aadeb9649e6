.welcome {
  position: absolute;
  z-index: 2;
  inset: 3% 0 auto;
  display: grid;
  justify-items: center;
  gap: 0.6em;
  width: fit-content;
  margin: 0 auto;
  padding: 0.9em 1.6em;
  font-size: max(1.55cqw, 0.75rem);
  text-align: center;
  background: #1b1538;
  border: 1px solid #f0c05a66;
  border-radius: 1em;
  box-shadow: 0 0.5em 1.5em #0006;
}

p { margin: 0; font-family: var(--font-heading); font-style: italic; line-height: 1.25 }
.choice { display: flex; align-items: center; gap: 1rem; color: var(--brass); font-size: 0.95rem }
.segmented, .puzzles { background: var(--velvet) }
button { color: var(--cream) }
button[aria-pressed="true"] { color: var(--night); background: var(--brass) }

/* On a small board there's room only for one row of choices, above the hopper and clear of the
   advice. The row can't shrink with the board, so it spreads into the margin beside it. A best
   score comes and goes with the pace, and mustn't move the buttons under a finger. */
@container (max-width: 48rem) {
  .welcome { inset: 0 auto auto 46%; width: max-content; max-width: calc(4cqw + 50vw) }
  .welcome { padding: 0.1em; border: 0; border-radius: var(--radius); box-shadow: none }
  .choice { flex-wrap: wrap; gap: 0 0.5rem; line-height: 1.2 }
  :global(main:not(.tall)) :is(button, #best) { font-size: 0.75rem }
  :global(main:not(.tall)) #best { order: 1; padding-inline: 0.25rem }
  p { display: none }
}

/* A narrow window has no such margin, but it has room above the board. */
@media (max-width: 38rem) and (min-height: 32rem) {
  .welcome { inset: auto auto 100% calc(50% - 9.5rem); max-width: none }
}

:global(.tall) .welcome { inset: 0 auto auto 50%; translate: -50%; width: 24rem; max-width: calc(100vw - 1rem) }
:global(.tall) .welcome { padding: 0.1em; border: 0; border-radius: var(--radius); box-shadow: none }
:global(.tall) .choice { flex-wrap: nowrap; justify-content: space-between; width: 100% }
:global(.tall) p { display: none }

@media (max-width: 25rem) {
  :global(.tall) :is(button, #best) { font-size: 0.8rem }
}
