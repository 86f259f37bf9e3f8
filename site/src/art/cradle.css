.back { fill: color-mix(in srgb, var(--leaf) 52%, #0c2214) }
.flap { fill: var(--leaf); stroke: color-mix(in srgb, var(--leaf) 55%, #0c2214); stroke-width: .6; stroke-linejoin: round }
.veins { fill: none; stroke: var(--vein); stroke-width: .55; stroke-linecap: round; opacity: .45 }
.shade { fill: #0c2214; opacity: .17 }
.sheen { fill: #fffbd0; opacity: .14 }
.hole, .tear { fill: #17291a; stroke: #9a8548; stroke-width: .45; stroke-linejoin: round }

.thread { fill: none; stroke-linecap: round }
.outline { stroke: #1c2412; stroke-width: calc(var(--thickness) + .8px); opacity: .55 }
.core { stroke: var(--fiber); stroke-width: var(--thickness) }
.twist { stroke: var(--twist); stroke-width: var(--thickness); stroke-dasharray: .4 1.5; stroke-linecap: butt }
.fiber-tinsel .twist { stroke-width: 4; stroke-dasharray: .35 .8 }
