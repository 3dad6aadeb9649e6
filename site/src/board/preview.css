.flash { opacity: 0.85 }
.arrival path { fill: #130f26e6; stroke: #ffffff40; stroke-linejoin: round }
.matching path { stroke: var(--right) }
.proposed path { fill: color-mix(in srgb, var(--mood) 18%, var(--night)); stroke: var(--mood); stroke-width: 2.5 }
text { fill: var(--cream); font-size: 11px; font-weight: 600; text-anchor: middle }
