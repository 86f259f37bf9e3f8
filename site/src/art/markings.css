text { font: 700 5.4px var(--font-sans); text-anchor: middle }

.stitch-number { fill: var(--paper); stroke: #1c2412; stroke-width: .4 }
.stitch-number text { fill: #1c2412; stroke: none }
.pin { fill: #1c2412; stroke: var(--paper) }
