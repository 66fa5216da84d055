.fish { fill: var(--fish) }
.firewood { fill: var(--firewood) }
.flour { fill: var(--flour) }
