.ledger { margin-top: 16px; padding: 14px 16px 16px; border: 1px solid var(--rule); border-radius: 14px; background: var(--panel) }
h2 { font-size: 1.4rem }

/* On a phone the tabs take a second line, so that none is out of sight. */
.leaves { flex-wrap: wrap; row-gap: 0 }

/* A page that's still short mustn't make the window jump when its tab is chosen. */
.leaf { display: grid; grid-template-columns: minmax(0, 1fr); align-content: start; gap: 14px; min-height: 30rem; margin: 0; padding-top: 12px }
.leaf :global(.summary) { margin: 0; font-size: 1.08em }
.leaf :global(figure) { margin: 0 }
.leaf :global(figcaption) { display: flex; flex-wrap: wrap; gap: 2px 12px; margin: 0 0 6px; color: var(--muted-foreground) }
.leaf :global(table) { --row-background: var(--panel) }

@media (min-width: 641px) {
  .leaf :global(td) { height: auto; padding-block: 6px }
}
