.journey { fill: var(--paddler); fill-opacity: 0.38 }
.wasted { fill: var(--foreground); fill-opacity: 1 }
