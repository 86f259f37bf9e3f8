.blade { fill: var(--leaf); stroke: color-mix(in srgb, var(--leaf) 65%, black); stroke-width: .3 }
.midrib { stroke: var(--vein); stroke-width: .4; opacity: .7 }
.wood { fill: none; stroke: #73523a; stroke-width: 1.2; stroke-linecap: round }
.grass-blade { fill: none; stroke: #8da23c; stroke-width: 1.1; stroke-linecap: round }
.grass-blade:nth-child(even) { stroke: #bdb24c }
.boll { fill: #fffdf6; stroke: #bfb092; stroke-width: .4 }
.web { fill: #fff5; stroke: #7ea3c4; stroke-width: .4 }
.blossom { fill: #f0c443; stroke: #f9cfe0; stroke-width: 1.9; stroke-dasharray: 0 1.88; stroke-linecap: round }
