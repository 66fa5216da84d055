// The banner that the town hangs out when a season has been won.
import ../game
import ./layout { width }

const flag_colors: List<Literal> = ["#1f8f55", "#f6c945", "#d8402f"]

pub view Victory() {
  <g transform="translate({width / 2.0} 236)">
    <g class="victory">
      for flag in 0..15 {
        <path fill={flag_colors[flag % 3]} d="M{flag * 26 - 195} 58 h26 l-13 24 Z"/>
      }
      <rect x="-205" width="410" height="60" rx="10"/>
      <text y="40">"{game.plan.season.label}: all goals met"</text>
    </g>
  </g>
}
