.goals { display: grid; grid-template-columns: repeat(5, minmax(0, 1fr)); gap: 8px; margin: 8px 0 0 }
.goal { padding: 7px 11px; border: 1px solid var(--rule); border-radius: 12px; background: var(--panel) }
dt, dd { margin: 0 }
dt { color: var(--foreground); font-weight: 600 }

.figure { font: 700 1.5rem / 1.15 var(--font-heading); font-variant-numeric: lining-nums tabular-nums }
.figure small { color: inherit; font-size: 0.62em }
.target { display: flex; align-items: center; gap: 4px; color: var(--muted-foreground); font-size: 0.9em }

.met { --verdict: var(--good) }
.missed { --verdict: var(--bad) }
.met, .missed { border-color: var(--verdict); background: color-mix(in oklab, var(--verdict) 8%, var(--panel)) }
.met dd, .missed dd { color: var(--verdict) }

@media (min-width: 701px) and (max-width: 1190px) {
  .goals { gap: 5px }
  .goal { padding-inline: 6px }
  dt, .target { font-size: 0.75rem; white-space: nowrap }
  .target :global(svg) { display: none }
}

@media (max-width: 700px) {
  .goals { grid-template-columns: minmax(0, 1fr); gap: 4px }
  .goal { display: grid; grid-template-columns: 1fr 4.4rem 7.7rem; align-items: center; gap: 8px; padding: 4px 8px }
  .figure { font-size: 1.25rem; text-align: end; white-space: nowrap }
}
