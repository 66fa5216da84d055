.caption {
  min-height: 34px;
  margin: 0;
  padding: 7px 14px;
  background: #17393d;
  color: #fdf6e3;
  font-variant-numeric: tabular-nums;
}
