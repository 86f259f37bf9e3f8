.at-her-gift { width: min(9.5rem, 100%); height: auto }
.scrap { fill: var(--leaf); stroke: color-mix(in srgb, var(--leaf) 55%, #0c2214); stroke-width: .6 }
.veins { fill: none; stroke: var(--vein); stroke-width: .7; opacity: .6 }
.hole { fill: #17291a; stroke: #9a8548; stroke-width: .45 }
.chips { fill: none; stroke: var(--leaf); stroke-width: 1.6; stroke-linecap: round }
