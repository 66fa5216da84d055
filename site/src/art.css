.fish { fill: var(--fish) }
.firewood { fill: var(--firewood) }
.flour { fill: var(--flour) }
.pale { fill: #fff7e6 }
.heap { stroke: var(--flour); stroke-width: 1.3 }
.coin { fill: #f6c945; stroke: #a87510; stroke-width: 1.1 }

.inline {
  display: inline-block;
  flex: none;
  width: 1.3em;
  height: 1.3em;
  vertical-align: -0.28em;
}
