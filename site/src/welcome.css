/* The panel has four arrangements, and each window gets just one.

   Window                                              Arrangement
   upright (board/screen.stet says when)               1. a bar across the top of the board
   otherwise, if the board is over 48rem wide          2. a card that hangs from the rail
   otherwise, if over 38rem wide or under 32rem high   3. a row to the right of the advice
   otherwise                                           4. a row above the board

   All but the card have the compact look, which is only the choices. A best score comes and goes
   with the pace, and there it mustn't move the buttons under a finger. */

.welcome {
  position: absolute;
  z-index: 2;
  display: grid;
  justify-items: center;
  padding: 0.1em;
  font-size: max(1.55cqw, 0.75rem);
  text-align: center;
  background: #1b1538;
  border-radius: var(--radius);
}

p { display: none; margin: 0; font-family: var(--font-heading); font-style: italic; line-height: 1.25 }
.choice { display: flex; align-items: center; gap: 1rem; color: var(--brass); font-size: 0.95rem }
.segmented, .puzzles { background: var(--velvet) }
button { color: var(--cream) }
button[aria-pressed="true"] { color: var(--night); background: var(--brass) }

/* At about 48rem the panel's type reaches its smallest size, so it stops shrinking with the board. */
@container (width <= 48rem) {
  .choice { gap: 0 0.5rem; line-height: 1.2 }
}

/* 1. The bar's 24rem has room for the buttons at its ends and a best score between them. A window
   of 25rem or less can't give it that much, so its type is smaller. */
:global(.tall) .welcome { top: 0; left: 50%; translate: -50%; width: 24rem; max-width: calc(100vw - 1rem) }
:global(.tall) .choice { justify-content: space-between; width: 100% }

@media (width <= 25rem) {
  :global(.tall) :is(button, #best) { font-size: 0.8rem }
}

/* 2. The card. */
@container (width > 48rem) {
  :global(main:not(.tall)) .welcome {
    inset: 3% 0 auto;
    gap: 0.6em;
    width: fit-content;
    margin: 0 auto;
    padding: 0.9em 1.6em;
    border: 1px solid #f0c05a66;
    border-radius: 1em;
    box-shadow: 0 0.5em 1.5em #0006;
  }

  :global(main:not(.tall)) p { display: block }
}

/* Both rows are pinned by their left ends, and have the best score last. */
@container (width <= 48rem) {
  :global(main:not(.tall)) .welcome { width: max-content }
  :global(main:not(.tall)) .choice { flex-wrap: wrap }
  :global(main:not(.tall)) :is(button, #best) { font-size: 0.75rem }
  :global(main:not(.tall)) #best { order: 1; padding-inline: 0.25rem }

  /* 3. The advice ends 45.5% of the way across the board (coach.css), so the row starts at 46%. It
     may run on to the window's edge, which is 4% of the board to the middle and then half the
     window. */
  @media (width > 38rem), (height < 32rem) {
    :global(main:not(.tall)) .welcome { top: 0; left: 46%; max-width: calc(4cqw + 50vw) }
  }

  /* 4. A window this narrow has too little room there, and one this high has room above the board.
     With a best score the row is about 19rem wide, so 9.5rem centers it. */
  @media (width <= 38rem) and (height >= 32rem) {
    :global(main:not(.tall)) .welcome { bottom: 100%; left: calc(50% - 9.5rem) }
  }
}
