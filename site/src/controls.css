.controls {
  position: sticky;
  top: 0;
  z-index: 5;
  display: flex;
  flex-wrap: wrap;
  align-items: center;
  gap: 8px 12px;
  padding-block: 8px;
  background: var(--paper);
}

.play { min-width: 6.6rem }
.now { min-width: 6.4em; font-variant-numeric: tabular-nums; white-space: nowrap }
input { flex: 1 1 7rem; width: auto; min-width: 0 }

@media (max-width: 1150px) {
  .skip { display: none }
}

@media (max-width: 560px) {
  .controls { gap: 4px 8px }
  .play { min-width: 0 }
  .now { order: 1 }
  input { order: 2; flex-basis: 60% }
  .segmented { margin-inline-end: auto }
}
