.puzzle-hook { display: grid; justify-items: center; width: 100%; font-size: 0.85rem; font-weight: 700; line-height: 1.2 }
svg { width: min(100%, max(12dvh, 2.25rem), 6rem); height: auto; overflow: visible }
