.thread { fill: none; stroke: #f7eedb99; stroke-width: 1.5 }
.target { fill: #ffffff24; stroke: white; stroke-width: 1.5; stroke-dasharray: 4 4.25 }
.knot { fill: var(--cream) }

text { fill: var(--dim); font-size: 12px; text-anchor: middle }
.next { fill: white; font-weight: 700 }
.filled { opacity: 0; transition: opacity 0.15s 0.35s }

/* A new pattern waits for the finished necklace to lift off. */
.fresh { animation: appear 0.4s 0.55s backwards }

.points { fill: var(--right); font-size: 18px; font-weight: 700; opacity: 0 }

@media (prefers-reduced-motion: no-preference) {
  .points { animation: float-away 1.1s 0.4s }
}

@keyframes appear { from { opacity: 0 } }
@keyframes float-away { 0%, 50% { opacity: 1 } to { translate: 0 -34px } }
