.victory { pointer-events: none; animation: unfurl 0.6s ease-out }
rect { fill: #fffaf0; stroke: #1b7443; stroke-width: 3 }
text { fill: #1b7443; font: 700 26px var(--font-heading); text-anchor: middle }

@keyframes unfurl {
  from { opacity: 0; transform: scale(0.6) }
}

@media (prefers-reduced-motion: reduce) {
  .victory { animation: none }
}
