/* On a wide board, the words sit to the left of the tray and scale with the picture. */
.coach {
  position: absolute;
  inset: 26% 54.5% 58.5% 8%;
  display: grid;
  align-content: end;
  gap: 0.15em;
  font-size: max(1.3cqw, 0.7rem);
  line-height: 1.3;
  text-align: right;
  pointer-events: none;
}

strong { color: var(--mood); font: 600 1.45em / 1.2 var(--font-heading) }
span { min-height: 2.6em; color: var(--dim); text-wrap: balance }

:global(.tall) .coach { position: static; align-content: start; height: 4rem; font-size: 0.72rem; text-align: center }
:global(.tall) strong { font-size: 1.25em }
