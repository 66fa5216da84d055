// The small pictures that stand for goods and coins. Each is drawn around the origin, 20 units
// wide.
import ./rules/goods { Good }

pub view GoodShape(good: Good) {
  match good {
    :fish => <g class="fish">
      <path d="M-9.5 0 Q-3 -8 5 -1.6 L9.5 -5.5 L8.2 0 L9.5 5.5 L5 1.6 Q-3 8 -9.5 0 Z"/>
      <circle class="pale" cx="-5" cy="-0.9" r="1.1"/>
    </g>
    :firewood => <g class="firewood">
      <rect x="-9" y="0.2" width="18" height="6" rx="3"/>
      <rect x="-7" y="-6.2" width="15" height="6" rx="3"/>
      <circle class="pale" cx="-5.8" cy="3.2" r="1.7"/>
      <circle class="pale" cx="-3.8" cy="-3.2" r="1.7"/>
    </g>
    :flour => <g class="flour">
      <path class="pale heap" d="M-7.5 0 Q-2 -7.5 0 -7.5 Q2 -7.5 7.5 0 Z"/>
      <path d="M-9.5 -0.5 H9.5 Q8.5 6 4 7.5 H-4 Q-8.5 6 -9.5 -0.5 Z"/>
    </g>
  }
}

pub view CoinShape() {
  <g class="coin"><circle r="6.5"/><circle r="3.4"/></g>
}

// The same picture, to go in a line of text.
pub view GoodIcon(good: Good) {
  <svg class="inline" viewBox="-10 -10 20 20" aria-hidden="true"><GoodShape good={good}/></svg>
}
