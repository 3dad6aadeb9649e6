.hopper { --alarm: var(--brass); stroke-linecap: round; stroke-linejoin: round }
.jammed { --alarm: var(--wrong) }

.glassware { fill: #b9c8ff14; stroke: #cbd5ff70; stroke-width: 2 }
.heaped { opacity: 0.8 }
.shine { fill: none; stroke: #ffffff2e; stroke-width: 3 }
.brass { fill: none; stroke: var(--brass); stroke-width: 5 }
.tray, .gate { stroke: var(--alarm); transition: stroke 0.3s }
.spotlight { fill: #ffffff12 }
.dial { fill: var(--night); stroke: var(--alarm); stroke-width: 3 }
.sweep { fill: none; stroke: var(--alarm); stroke-width: 13; stroke-linecap: butt }
.front { scale: 1.45; cursor: grab }

@media (prefers-reduced-motion: no-preference) {
  .waiting { transition: translate 0.25s ease-in, scale 0.25s; animation: appear 0.5s }
}

@keyframes appear { from { opacity: 0 } }
