// The banner that the town hangs out when a season has been won. It's above the school, where no
// canoe goes.
import ../game
import ./layout { width }

const flag_colors: List<Literal> = ["#1f8f55", "#f6c945", "#d8402f"]

pub view Victory() {
  <g transform="translate({width / 2.0 + 5.0} 3)">
    <g class="victory">
      // The flags leave a gap for the school's roof.
      for flag in [0, 1, 2, 3, 10, 11, 12, 13] {
        <path fill={flag_colors[flag % 3]} d="M{flag * 26 - 182} 34 h26 l-13 24 Z"/>
      }
      <rect x="-195" width="390" height="36" rx="10"/>
      <text y="26">"{game.plan.season.label}: all goals met"</text>
    </g>
  </g>
}
