text { font: 700 5.4px var(--font-sans); text-anchor: middle }

.stitch-number { fill: var(--paper); stroke: #1c2412; stroke-width: .4 }
.stitch-number text { fill: #1c2412; stroke: none }
.pin { fill: #1c2412; stroke: var(--paper) }

.gap { fill: none; stroke: var(--madder); stroke-width: .9 }
.gap rect { fill: #ff5a2e66; stroke: #ff9068 }
.gap text { fill: var(--madder); stroke: none; font-size: 7.5px }
.guides { stroke: #ff9068; stroke-width: .5; stroke-dasharray: 1.5 1.5 }
