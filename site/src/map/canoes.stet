// The canoes, each with its paddler and its cargo.
import ../art { GoodShape }
import ../clock
import ../game
import ../rules/goods { Good }
import ../rules/plan { Paddler }
import ./motion { pose }

// If this picture grows, so must `canoe_outline` in layout.stet, which keeps her off the signs.
pub view Canoe(paddler: Paddler) {
  live now = pose(paddler, game.month.timetables, clock.time)
  live stroke = if @now.is_moving { 22.0 * (clock.time * 6.283).sin() } else { -20.0 }

  <g class="canoe paddler-{paddler.name}" transform={@now.at.translation()}>
    <g transform="scale({if @now.faces_west { -1 } else { 1 }} 1)">
      <ellipse class="shadow" cy="7" rx="35" ry="5"/>
      if @now.is_moving {
        <path class="wake" d="M-32 6 h-17 M-27 10 h-14 M24 9 q6 0 11 -4"/>
      }
      <Cargo paddler={paddler}/>
      <path class="cloth" d="M-28 0 Q-28 -17 -21 -17 Q-14 -17 -14 0 Z"/>
      <circle class="face" cx="-20.5" cy="-20.5" r="4.3"/>
      <path class="hat" d="M-33 -21.5 Q-21 -34 -9 -21.5 Q-21 -24.5 -33 -21.5 Z"/>
      <path class="hull" d="M-40 -6 Q0 3 41 -8 Q31 8 17 8 H-20 Q-33 7 -40 -6 Z"/>
      <path class="paint" d="M-34 -1.5 Q0 6.5 34 -2.5"/>
      <g transform="rotate({@stroke.to_fixed(0)} -18 -11)">
        <path class="paddle" d="M-18 -16 V7"/>
        <ellipse class="blade" cx="-18" cy="10" rx="2.4" ry="5"/>
      </g>
    </g>
  </g>
}

// One picture stands for up to three of a good, and they're heaped in two rows.
view Cargo(paddler: Paddler) {
  live heap = Good.all.flat_map(good => {
    List.filled(game.month.trader(:canoe(paddler), clock.hour).count(good).ceil_div(3), good)
  })

  for i, good in @heap key i {
    <g
      class="cargo"
      transform="translate({-6 + i % 4 * 10 + i / 4 * 5} {-6 - i / 4 * 8}) scale(0.66)"
    >
      <GoodShape good={good}/>
    </g>
  }
}
