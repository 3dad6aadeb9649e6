main {
  display: grid;
  grid-template: auto 1fr / 100%;
  min-height: 100dvh;
}

header { display: flex; align-items: center; gap: 1.5rem; padding: 0.6rem 1.25rem }
h1 { font-size: 1.5rem; font-style: italic; font-weight: 500; margin: 0 auto 0 0 }
dl { display: flex; margin: 0; gap: 1.5rem }
dl div { display: flex; align-items: baseline; gap: 0.5rem }
dt { color: var(--dim); font-size: 0.85rem; white-space: nowrap }
dd { margin: 0; font-size: 1.3rem; font-weight: 700; font-variant-numeric: tabular-nums }
#score { min-width: 3ch; color: var(--brass) }

/* The board is as large as will fit without scrolling. */
.stage {
  position: relative;
  container-type: inline-size;
  place-self: center;
  width: min(100%, (100dvh - 3.75rem) * 1280 / 730);
}

.tools { display: flex }
.back, .undo { flex: none; color: var(--cream); background: var(--velvet) }

.tall .stage { align-self: start; width: min(100%, max((100dvh - 7.25rem) * 740 / 1380, 16rem)) }

@media (max-width: 52rem) {
  header { gap: 0.75rem }
}

@media (max-width: 46rem) {
  header { gap: 0.5rem; padding: 0.2rem 0.25rem 0.2rem 0.75rem }
  h1 { font-size: 1rem; line-height: 1.1 }
  dl .rate { display: none }
  .back, .undo { padding-inline: 0.5rem; font-size: 0.8rem }
}

/* The score has room for its thousands, so that the header doesn't grow during a game. */
@media (max-width: 28rem) {
  dl div { flex-direction: column; align-items: center; gap: 0; line-height: 1 }
  dt { font-size: 0.7rem }
  #score { min-width: 5ch; font-size: 1.1rem; text-align: center }
  .undo :global(svg) { display: none }
}

@media (max-height: 30rem) {
  header { padding-block: 0 }
}
