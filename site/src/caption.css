.caption {
  min-height: 34px;
  margin: 0;
  padding: 7px 14px;
  background: #17393d;
  color: #fdf6e3;
  font-variant-numeric: tabular-nums;
}

/* Two lines are kept for it, so that the page below doesn't jump with each deal. */
@media (max-width: 560px) {
  .caption { min-height: calc(2lh + 14px); font-size: 0.85rem }
}
