// The chosen canoe's round on the map, and the buttons that change it.
import ../game
import ../rules/lake { Channel, waterway }
import ../rules/plan { Stop }
import ../rules/timetable { circuit }
import ./layout { point_of }

pub view RouteLine() {
  live spots = circuit(game.plan.season.lake(), game.canoe.stops)

  if @spots.size > 1 {
    <g class="route">
      <polyline class="line" points={@spots.map(spot => "{spot.x},{spot.y}").join(" ")}/>
      for i, channel in waterway(@spots) key i { <Arrow channel={channel}/> }
    </g>
  }
}

// An arrow sits past the middle, so that those of a channel that's paddled both ways don't overlap.
view Arrow(channel: Channel) {
  live at = point_of(channel.from).toward(point_of(channel.to), 0.68)
  live degrees = (channel.to.y - channel.from.y).atan2(channel.to.x - channel.from.x).to_degrees()

  <path
    class="arrow"
    transform="{@at.translation()} rotate({@degrees.to_fixed(0)})"
    d="M-5 -6 L6 0 L-5 6 Z"
  />
}

// It shows the stop's place in the round, or a plus sign if it isn't in it.
pub view StopButton(stop: Stop) {
  live place = game.canoe.stops.find(stop)

  <g
    class="stop"
    class.chosen={@place is not none}
    class.refused={game.plan.refuses_stop(game.paddler, stop)}
    transform={if stop == :market { "translate(70 -6)" } else { "translate(52 -42)" }}
    role="button"
    tabindex="0"
    aria-label="{game.paddler.label} calls at {stop.label()}"
    aria-pressed={@place is not none}
    on.click={game.toggle_stop(stop)}
    // Otherwise the map would take two quick presses as a wish to zoom.
    on.pointerdown={event.stop_propagation()}
    on.dblclick={event.stop_propagation()}
    on.keydown.enter={game.toggle_stop(stop)}
    on.keydown.space.prevent={game.toggle_stop(stop)}
  >
    <circle class="reach" r="22"/>
    <circle class="disc" r="13"/>
    if @place is some(at) { <text y="5.5">{at + 1}</text> } else { <path d="M-6 0 H6 M0 -6 V6"/> }
  </g>
}
