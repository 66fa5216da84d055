section { display: grid; gap: 6px }
.offer { display: grid; gap: 4px; padding-block: 6px 2px; border-top: 1px solid var(--rule) }
small { color: var(--muted-foreground) }

.line { display: flex; flex-wrap: wrap; align-items: center; gap: 2px 6px }
.line label { display: flex; align-items: center; gap: 6px; min-width: 3.6em; font-weight: 600 }
.line .markdown { position: relative; min-width: 13em; font-weight: 400 }
.off { color: var(--muted-foreground) }

.other-offers { display: flex; align-items: center; gap: 6px; justify-self: start; font-weight: 400 }
.to-canoes { display: grid; gap: 4px; padding-inline-start: 8px; border-inline-start: 2px solid var(--paddler) }
.age-limit { display: flex; flex-wrap: wrap; align-items: center; gap: 2px 6px }

/* Room is kept for a caution, and for the longest markdown, so that nothing jumps from under a click. */
.cautions { min-height: 1lh; font-size: 0.92em; line-height: 1.1 }
.caution { margin: 0; color: var(--caution) }
