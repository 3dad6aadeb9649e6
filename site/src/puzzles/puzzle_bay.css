.puzzle-bay {
  display: block;
  width: 100%;
  overflow: visible;
  font-variant-numeric: tabular-nums;
  touch-action: none;
  user-select: none;
  -webkit-user-select: none;
}

.queued circle { fill: var(--night); stroke: var(--metal); stroke-width: 3 }
.tick { fill: none; stroke: var(--right); stroke-width: 3; stroke-linecap: round; stroke-linejoin: round }

/* A fixed slide is clamped by bands, and a closed one is dull and broken. */
.bands { fill: none }
.fixed .bands { stroke: var(--metal); stroke-width: 12; stroke-dasharray: 3 17 }
.closed .metal { opacity: 0.3 }
.closed .bands { stroke: var(--night); stroke-width: 6; stroke-dasharray: 7 9 }
.sign rect { fill: var(--night); stroke: var(--metal) }
.sign text { fill: var(--metal); font-size: 13px; font-weight: 600; text-anchor: middle }
