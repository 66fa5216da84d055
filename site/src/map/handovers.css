.flight { pointer-events: none; font-weight: 700 }
.parcel rect { fill: #ffe9a8; stroke: #17393d; stroke-width: 1.8 }
.parcel text { fill: #33281c; font-size: 14px; text-anchor: middle }

@media (prefers-reduced-motion: reduce) {
  .flight { display: none }
}
