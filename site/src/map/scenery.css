.shallow { stop-color: var(--shallow-water) }
.deep { stop-color: var(--deep-water) }

.ripple, .channels, .trunk, .roots, .stick { fill: none; stroke-linecap: round }
.ripple { stroke: #fff; stroke-opacity: 0.22; stroke-width: 1.5 }
.channels { stroke: #fff; stroke-width: 34; opacity: 0.2 }

.surf { fill: none; stroke: #fff; stroke-opacity: 0.25; stroke-width: 30 }
.shore { fill: var(--grass); stroke: #ecd9a4; stroke-width: 10 }

.trunk { stroke: #7a5836; stroke-width: 4 }
.roots { stroke: #4d3b28; stroke-width: 2.4 }
.leaves { fill: #2d6e45 }
.sunlit { fill: #4c9552 }
.flower { fill: #cdb0f2 }

.pen { fill: #17565c; fill-opacity: 0.25 }
.stick { stroke: #55402a; stroke-width: 1.8 }
.neighbor { opacity: 0.8 }
.boardwalk { stroke: #6f4e2d; stroke-width: 9 }
.planks { stroke: #b98d55; stroke-width: 11; stroke-dasharray: 4 1.5 }
