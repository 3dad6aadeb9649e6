.puzzle-page { justify-self: center; width: min(100%, 68rem); padding: 0 0.5rem 0.5rem }

/* The tabs are hooks that hang from a rod. */
.puzzle-rail {
  display: grid;
  grid-template-columns: repeat(9, minmax(0, 1fr));
  gap: 0;
  margin: 0 0 0.4rem;
  overflow: visible;
  border: 0;
  border-top: 3px solid #b98d3c;
  box-shadow: none;
}

.puzzle-rail :global([role="tab"]) { height: auto; min-width: 0; margin: 0; padding: 0; border: 0; border-radius: 0 0 0.6rem 0.6rem; box-shadow: none }
.puzzle-rail :global([aria-selected="true"]) { color: var(--brass); background: #f0c05a22 }

/* The bay is as large as will fit without scrolling, unless that would be too small to read. */
.bench {
  display: grid;
  grid-template-columns: min(max(100dvh - 12.5rem, 17rem), 52%) minmax(0, 30rem);
  grid-template-rows: 1fr repeat(3, auto) 1fr;
  gap: clamp(0.25rem, 4dvh - 1rem, 1rem) clamp(0.5rem, 3vw - 0.5rem, 2rem);
  justify-content: center;
  margin: 0;
  padding: 0;
}

.picture { grid-area: 1 / 1 / -1; align-self: start }

.heading { display: flex; flex-wrap: wrap; align-self: end; align-items: baseline; gap: 0 0.75rem; white-space: nowrap }
h2 { margin: 0 auto 0 0; font: italic 500 clamp(1.15rem, 4dvh, 2rem) var(--font-heading) }
dl { display: flex; gap: 0.75rem; margin: 0 }
dl div { display: flex; align-items: baseline; gap: 0.3rem }
dt { color: var(--dim); font-size: 0.8rem }
dd { margin: 0; font-weight: 700; font-variant-numeric: tabular-nums }

p { margin: 0; font-size: clamp(0.8rem, 2.2dvh, 1rem); line-height: 1.25 }
.forecast { display: grid; font-variant-numeric: tabular-nums }
.forecast strong { color: var(--mood); font: 600 1.3em / 1.25 var(--font-heading) }

/* The words keep their height, so that nothing moves under the hand as they change. */
.forecast span { min-height: 2.5em }

.notice { color: var(--dim) }
.refusal { color: var(--wrong); font-weight: 600 }

.buttons { display: flex; flex-wrap: wrap; align-self: start; gap: 0.5rem }
.buttons button { flex: 1 }
.buttons button:not(.primary) { color: var(--cream); background: var(--velvet) }

:global(.tall) .bench { grid-template: none / minmax(0, 40rem); gap: 0.25rem }
:global(.tall) .picture { grid-area: auto; justify-self: center; width: min(100%, max(100dvh - 24.5rem, 20rem)) }
:global(.tall) h2 { font-size: 1.25rem }
:global(.tall) p { font-size: clamp(0.8rem, 2.2vw, 1rem); text-align: center }
