/* On a wide board, the words sit to the left of the tray and scale with the picture. */
.coach {
  position: absolute;
  inset: auto 54.5% 58.5% 8%;
  display: grid;
  gap: 0.15em;
  font-size: max(1.3cqw, 0.7rem);
  line-height: 1.3;
  text-align: right;
  pointer-events: none;
}

strong { color: var(--mood); font: 600 1.45em / 1.2 var(--font-heading) }
span { min-height: 2.6em; color: var(--dim); text-wrap: balance }

/* The words can't shrink with a small board, so they spread into the margin beside it. */
@container (max-width: 48rem) {
  .coach { left: calc((100cqw - 100vw) / 2 + 0.75rem) }
  strong { font-size: 1.25em }
}

:global(.tall) .coach { position: static; align-content: start; height: 4rem; font-size: 0.72rem; text-align: center }
:global(.tall) strong { font-size: 1.25em }
