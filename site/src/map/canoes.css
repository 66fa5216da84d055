.canoe { pointer-events: none }
.shadow { fill: #0d3f47; fill-opacity: 0.25 }
.wake, .paint, .paddle { fill: none; stroke-linecap: round }
.wake { stroke: #fff; stroke-opacity: 0.7; stroke-width: 1.6 }
.hull { fill: #402a19 }
.paint { stroke: var(--paddler); stroke-width: 3 }
.cloth { fill: var(--paddler) }
.face { fill: #5a3620 }
.hat { fill: #f0d58a; stroke: #96702f; stroke-width: 0.8 }
.paddle { stroke: #d9b378; stroke-width: 1.8 }
.blade { fill: #d9b378 }
.cargo { stroke: #fffaf0; stroke-width: 2.5; paint-order: stroke }
