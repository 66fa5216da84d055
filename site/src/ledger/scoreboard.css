.goals { display: grid; grid-template-columns: repeat(auto-fit, minmax(8.5rem, 1fr)); gap: 8px; margin: 8px 0 0 }
.goal { padding: 7px 11px; border: 1px solid var(--rule); border-radius: 12px; background: var(--panel) }
dt, dd { margin: 0 }
dt { color: var(--foreground); font-weight: 600 }

.figure { font: 700 1.5rem / 1.15 var(--font-heading); font-variant-numeric: lining-nums tabular-nums }
.figure small { color: inherit; font-size: 0.62em }
.target { display: flex; align-items: center; gap: 4px; color: var(--muted-foreground); font-size: 0.9em }

.met { --verdict: var(--good) }
.missed { --verdict: var(--bad) }
.met, .missed { border-color: var(--verdict); background: color-mix(in oklab, var(--verdict) 8%, var(--panel)) }
.met dd, .missed dd { color: var(--verdict) }
