.strip { display: grid; grid-template-columns: 7.6rem minmax(0, 1fr); align-items: center; gap: 8px; margin-top: 7px }
.label { text-align: end; white-space: nowrap }
svg { display: block; width: 100%; border-radius: 3px; background: color-mix(in oklab, var(--paper) 45%, var(--panel)) }
.past { fill: var(--paper) }

.days { display: grid; grid-template-columns: repeat(30, minmax(0, 1fr)); color: var(--muted-foreground); font-size: 0.85em }
.days span { display: flex; justify-content: center }

@media (max-width: 560px) {
  .strip { grid-template-columns: 6.2rem minmax(0, 1fr); gap: 5px }
  .label { font-size: 0.8em }
}
