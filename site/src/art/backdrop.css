.zenith { stop-color: var(--zenith) }
.horizon { stop-color: var(--horizon) }
.sun { fill: var(--sun) }
.cloud { fill: var(--cloud) }
.hills { fill: color-mix(in srgb, var(--foliage) 22%, var(--horizon)) }
.trees { fill: color-mix(in srgb, var(--foliage) 45%, var(--horizon)) }
.wall { fill: color-mix(in srgb, #ecc9a0 60%, var(--horizon)) }
.niche { fill: color-mix(in srgb, #c99468 60%, var(--horizon)) }
.lawn { fill: color-mix(in srgb, var(--foliage) 65%, #e6e29a) }
.canopy { fill: var(--foliage) }
.canopy:nth-of-type(odd) { fill: color-mix(in srgb, var(--foliage) 70%, #12331d) }
.bough { fill: #73523a }
.stalk { fill: none; stroke: #41612c; stroke-width: 2.2; stroke-linecap: round }
stop, path, rect, circle { transition: fill 1s, stop-color 1s }
