.house-card { width: 27rem }
ul { margin: 12px 0 0; padding: 0; list-style: none }
li { margin: 0; padding-block: 8px; border-top: 1px solid var(--rule) }
.habits { margin: 2px 0 0 }
.shelf { color: var(--muted-foreground) }
