.buyers { --pool: #a9a08c }
.fishers { --pool: var(--fish) }
.woodcutters { --pool: var(--firewood) }
.millers { --pool: var(--flour) }
.canoes { --pool: #1f8a78 }

.band { fill: var(--pool) }
.key::before { content: ""; display: inline-block; width: 0.8em; height: 0.8em; margin-inline-end: 5px; border-radius: 3px; background: var(--pool) }
.key b { color: var(--foreground); font-variant-numeric: tabular-nums }

.gain { display: inline-flex; align-items: center; gap: 10px; color: var(--good); font-weight: 600 }
.loss { color: var(--bad) }
.track { position: relative; width: 9rem; height: 10px }
.bar { position: absolute; inset-block: 0; left: 50%; border-radius: 0 3px 3px 0; background: currentColor }
.loss .bar { left: auto; right: 50%; border-radius: 3px 0 0 3px }

@media (max-width: 1150px) {
  .track { width: 4rem }
}
