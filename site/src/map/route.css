.route { pointer-events: none; opacity: 0.85 }
.line { fill: none; stroke: var(--paddler); stroke-width: 3; stroke-linejoin: round; stroke-linecap: round; stroke-dasharray: 1 7 }
.arrow { fill: var(--paddler); stroke: #fffaf0; stroke-linejoin: round }

.stop { cursor: pointer; outline: none }
.reach { fill: transparent }
.disc { fill: #fffaf0; stroke: var(--paddler); stroke-width: 2; transition: r 0.12s }
.stop path { stroke: var(--paddler); stroke-width: 2.6; stroke-linecap: round }
.stop text { fill: #fff; font-size: 15px; font-weight: 700; text-anchor: middle }
.chosen .disc { fill: var(--paddler); stroke: #fffaf0 }
.refused { --paddler: #8a9494; opacity: 0.75; cursor: not-allowed }
.stop:not(.refused):hover .disc { r: 16px }
.stop:focus-visible .reach { stroke: #102a2e; stroke-width: 3 }
