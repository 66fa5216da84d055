section { display: grid; grid-template-columns: minmax(0, 1fr); gap: 6px }
.stops { gap: 3px; margin: 0 }
.stops :global(li) { min-height: 0; padding: 0 2px; gap: 6px; align-items: center }

.order {
  display: grid;
  flex: none;
  place-items: center;
  width: 22px;
  height: 22px;
  min-height: 0;
  padding: 0;
  border-radius: 50%;
  background: var(--paddler);
  color: #fff;
  font-size: 12px;
  font-weight: 700;
}

.place { flex: 1; font-weight: 600 }
.about, .lap { color: var(--muted-foreground) }
.pickers { display: flex; gap: 6px }
.picker { flex: 1; justify-content: space-between; min-width: 0 }
