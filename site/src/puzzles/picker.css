.picker { display: flex; gap: 2px; font-size: clamp(0.7rem, min(1.8dvh, 2.8vw), 0.85rem); font-variant-numeric: tabular-nums; line-height: 1.15 }
:global(.tall) .picker { justify-content: center }

.column { display: grid; flex: 0 1 3.25rem; grid-template: auto repeat(3, clamp(2rem, 5.5vw, 2.75rem)) / 100%; gap: 2px; min-width: 0 }
.names { flex: none; grid-template-columns: auto; padding-right: 0.2rem }

.leaves { color: var(--dim); text-align: center }
.names .leaves { text-align: left }
.name { display: grid; align-content: center; color: var(--metal); white-space: nowrap }
.time { min-width: 7ch; color: var(--cream) }

.cell { position: relative }
input, svg { position: absolute; inset: 0; width: 100%; height: 100%; margin: 0 }
svg { pointer-events: none }

input {
  appearance: none;
  background: color-mix(in srgb, var(--metal) 9%, var(--night));
  border: 1px solid color-mix(in srgb, var(--metal) 40%, var(--night));
  border-radius: 0.4rem;
  cursor: pointer;
}

input:checked { background: color-mix(in srgb, var(--metal) 25%, var(--night)); border: 2px solid var(--metal) }
input:focus-visible { z-index: 1; background: none; outline: 2px solid white; outline-offset: 0 }
.closed input { background: repeating-linear-gradient(135deg, #ee8f6633 0 2px, transparent 2px 8px); border-color: transparent; cursor: not-allowed }

@media (max-height: 30rem) {
  .column { grid-template-rows: auto repeat(3, 2rem) }
}
