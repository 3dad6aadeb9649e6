.board {
  position: relative;
  z-index: 1;
  display: block;
  width: 100%;
  font-variant-numeric: tabular-nums;
  touch-action: none;
  user-select: none;
  -webkit-user-select: none;
}

.aiming { cursor: pointer }
.carried, .tether { pointer-events: none }
.tether { stroke: var(--dim); stroke-width: 3; stroke-dasharray: 0.1 9; stroke-linecap: round }

.cushion {
  fill: color-mix(in srgb, var(--glow) 6%, #171230);
  stroke: var(--glow);
  stroke-opacity: 0.16;
  stroke-width: 2;
  transition: fill 0.2s, stroke-opacity 0.2s;
}

.wanting .cushion { fill: color-mix(in srgb, var(--glow) 13%, #171230); stroke-opacity: 0.85 }
.bay-name { fill: var(--glow); font: italic 22px var(--font-heading) }
.stud { fill: var(--glow); stroke: var(--night); stroke-width: 2 }
.refused { fill: none; stroke: var(--wrong); stroke-width: 3; stroke-dasharray: 7 7 }
