path { fill: none; stroke-linecap: round }

.halo { stroke: var(--metal); stroke-width: 20; opacity: 0; transition: opacity 0.12s }
.aimed .halo, .suggested .halo { opacity: 0.22 }
.shadow { stroke: #0000004d; stroke-width: 5 }
.wire { stroke: var(--metal); stroke-width: 4.5 }
.gleam { stroke: #ffffff80; stroke-width: 1 }
.rider { pointer-events: none }

.slide-button { cursor: pointer; outline: none }
.slide-button rect { fill: #130f26b3; stroke: var(--metal); stroke-opacity: 0.4 }
.slide-button circle { fill: var(--metal) }
.slide-button path { stroke: var(--metal); stroke-width: 2; vector-effect: non-scaling-stroke }
.aimed rect { fill: color-mix(in srgb, var(--metal) 22%, var(--night)); stroke-opacity: 1 }
.slide-button:focus-visible rect { stroke: white; stroke-opacity: 1; stroke-width: 2.5 }
.key { fill: var(--night); font-size: 14px; font-weight: 700; text-anchor: middle }
.trip { fill: var(--cream); font-size: 14px; font-weight: 600; text-anchor: end }

@media (prefers-reduced-motion: no-preference) {
  .suggested:not(.aimed) .halo { animation: beckon 0.9s infinite alternate }
}

@keyframes beckon { to { opacity: 0.04 } }
