.rail { pointer-events: none }
.rod { stroke: #b98d3c; stroke-width: 5; stroke-linecap: round }
.hook { fill: none; stroke: var(--brass); stroke-width: 2.5 }
.vacancy { fill: none; stroke: #ffffff24; stroke-width: 2; stroke-dasharray: 0.1 8; stroke-linecap: round }
.string { fill: none; stroke: #f7eedb99; stroke-width: 1.5 }

text { fill: var(--dim); font: italic 15px var(--font-heading); text-anchor: middle }

.flawless .string { fill: #f0c05a14; stroke: var(--brass); stroke-width: 4; stroke-dasharray: 0.1 4.5; stroke-linecap: round }
.flawless text { fill: var(--brass) }

/* A necklace swings for a moment when it reaches its hook. */
@media (prefers-reduced-motion: no-preference) {
  .hanging { animation: swing 2.4s 1.25s ease-in-out }
}

@keyframes swing { 15% { rotate: 9deg } 40% { rotate: -6deg } 62% { rotate: 3.5deg } 82% { rotate: -1.5deg } }
