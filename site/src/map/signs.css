.board { fill: #fffaf0; stroke: #0d3f47; stroke-opacity: 0.25 }
text { fill: #33281c; font-size: 14px; font-variant-numeric: tabular-nums }
.name { font-weight: 700; text-anchor: middle }
.bare { fill: #c4281c; font-weight: 700 }
.purse { fill: #2b3a3a }
.coins { fill: #ffe9a8; font-size: 13px; font-weight: 700; text-anchor: middle }
.bubble > path { fill: #fff1ec; stroke: #d8402f; stroke-width: 2.2 }
