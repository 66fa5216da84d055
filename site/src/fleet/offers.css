section { display: grid; gap: 6px }
.offer { display: grid; gap: 4px; padding-top: 6px; border-top: 1px solid var(--rule) }
small { color: var(--muted-foreground) }

.line { display: flex; flex-wrap: wrap; align-items: center; gap: 2px 6px }
.line label { display: flex; align-items: center; gap: 6px; min-width: 3.6em; font-weight: 600 }
.line .markdown { font-weight: 400 }
.off { color: var(--muted-foreground) }
.caution { margin: 0; color: var(--caution); font-size: 0.92em }
