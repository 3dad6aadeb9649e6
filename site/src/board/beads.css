path { stroke-linejoin: round; stroke-linecap: round }

.glass { fill: currentColor; stroke: currentColor; stroke-width: 2 }

.wanted {
  fill: color-mix(in srgb, currentColor 22%, var(--night));
  stroke: currentColor;
  stroke-width: 1.8;
}

.mistake circle { fill: var(--night); stroke: var(--wrong); stroke-width: 1.5 }
.mistake path { stroke: var(--wrong); stroke-width: 2 }
