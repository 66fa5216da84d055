.fleet {
  display: flex;
  flex-direction: column;
  margin-top: 8px;
  border: 1px solid var(--rule);
  border-radius: 14px;
  background: var(--panel);
}

/* Beside the map, it stays in view while the ledger is read. */
@media (min-width: 1000px) {
  .fleet { position: sticky; top: 8px; grid-area: 1 / 2 / -1; max-height: calc(100dvh - 16px) }
}

.crew { flex: none; gap: 0; margin: 0; padding-inline: 8px }
.crew :global([role="tab"]) { flex: 1; justify-content: center; gap: 5px; padding-inline: 0; font-weight: 600 }
.instructions { display: grid; grid-template-columns: minmax(0, 1fr); gap: 14px; margin: 0; padding: 12px 14px 14px; overflow-y: auto }

.dot { width: 11px; height: 11px; border: 2px solid var(--paddler); border-radius: 50%; background: var(--paddler) }
.dot.ashore { background: none }

.fleet :global(input[type="number"]) { width: 3.9em; height: 27px; min-height: 0; padding: 0 2px 0 7px; border-radius: 7px }
