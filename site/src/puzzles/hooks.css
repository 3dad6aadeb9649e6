.puzzle-hook { display: grid; justify-items: center; width: 100%; font-size: 0.85rem; font-weight: 700; line-height: 1.2 }
svg { width: min(100%, max(12dvh, 2.25rem), 6rem); height: auto; overflow: visible }

.caption, .par-mark { display: flex; align-items: center; gap: 0.1em }
.solved { color: var(--right) }
.par-mark { color: var(--brass) }
