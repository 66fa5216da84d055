.shadow { fill: #0d3f47; fill-opacity: 0.22 }
.stilts { fill: none; stroke: #4d3620; stroke-width: 2.6; stroke-linecap: round }
.slats { fill: none; stroke: #3d2a14; stroke-opacity: 0.2 }
.opening { fill: #3b2a1a }
.deck { fill: #6f4e2d }
.thatch { fill: #dcb565; stroke: #96702f; stroke-linejoin: round }
.tin { fill: #b9644a; stroke: #7d3f2d; stroke-linejoin: round }
.stripe { fill: #fff7e6 }
.trade-sign { fill: #fffaf0; stroke: #6f4e2d; stroke-width: 1.5 }
