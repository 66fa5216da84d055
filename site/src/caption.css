.caption {
  min-height: calc(var(--lines, 1) * 1lh + 14px);
  margin: 0;
  padding: 7px 14px;
  background: #17393d;
  color: #fdf6e3;
  font-variant-numeric: tabular-nums;
}

@media (max-width: 560px) {
  .caption { font-size: 0.85rem }
}

/* Lines are kept for the longest caption, so that the page below doesn't jump as it changes. */
@container (max-width: 750px) {
  .caption { --lines: 2 }
}

@container (max-width: 350px) {
  .caption { --lines: 3 }
}
