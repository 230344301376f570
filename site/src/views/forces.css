.arrow, .force { --tone: #fff; fill: var(--tone) }
.shaft { fill: none; stroke: var(--tone); stroke-width: 6; stroke-linecap: round }
.force { font-weight: 700; paint-order: stroke; stroke: #0c1226; stroke-width: 4px }
.force.entered { font-weight: 400 }

.device { color: #56638f; fill: currentColor }
.device text { fill: #8f9cc4; text-anchor: middle; paint-order: stroke; stroke: #0c1226; stroke-width: 3px }
.pinion { stroke: currentColor; stroke-width: 5; stroke-dasharray: 3.14 }
.holding { color: var(--tone); filter: drop-shadow(0 0 5px var(--tone)) }
.holding text { fill: var(--tone); font-weight: 700 }
.over { --tone: var(--alarm) }
