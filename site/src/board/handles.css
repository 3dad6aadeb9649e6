.handle { cursor: move; outline: none }

/* Where handles overlap, the browser would give the cursor and the focus to the top one. */
.handle:not(.gripped) { pointer-events: none }

.locked { cursor: not-allowed; opacity: 1 }
.reach { fill: var(--metal); fill-opacity: 0; transition: fill-opacity 0.12s }
.gripped .reach { fill-opacity: 0.3 }
.handle:focus-visible .reach { stroke: white; stroke-width: 2 }
.knob { fill: var(--night); stroke: var(--metal); stroke-width: 2.5 }
.pin { fill: var(--metal) }
.padlock { fill: var(--night); stroke: var(--metal); stroke-width: 1.8; stroke-linejoin: round }
