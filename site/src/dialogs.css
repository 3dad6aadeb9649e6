.results { width: min(48rem, 100vw - 1.5rem); max-width: none; text-align: center }

h3 { color: var(--dim); font: italic 500 1.35rem var(--font-heading) }
dl { display: grid; grid-template-columns: auto 1fr; gap: 0.7rem 1rem; align-items: baseline }
dt { color: var(--brass); font: italic 1.15rem var(--font-heading) }
dd { margin: 0 }

/* The button has the focus, so if it were out of sight the dialog would open scrolled to its end. */
.pinned { position: sticky; bottom: 0; background: var(--sheet); box-shadow: 0 0.5rem 0 1rem var(--sheet) }
