// The stops of the chosen canoe's round, to add, take out and put in order.
import icons { Icon }
import extra/sortable { Sortable }
import widgets/menus { MenuItem }
import ../art { GoodIcon }
import ../game
import ../rules/plan { Stop, all_stops }
import ../rules/timetable { lap }
import ../words

pub view Round() {
  <section>
    <header class="heading">
      <h2>"{game.paddler.label}’s round"</h2>
      <span class="lap">{lap_text(game.canoe.stops)}</span>
    </header>
    if game.canoe.is_ashore() {
      <p class="note">
        "{game.paddler.label} is staying ashore. To send her out, press + beside a few houses on the map."
      </p>
    } else {
      <Sortable
        class="stops"
        items={game.canoe.stops}
        id={stop => stop}
        name={stop => stop.label()}
        label="Stops"
        on.move={reorder(value)}
      >
        view row(stop) { <StopRow stop={stop}/> }
      </Sortable>
    }
    if words.stop_limit(game.plan.season) is some(limit) {
      <p class="note limit">
        {limit}
        if not game.plan.season.allows_round(game.canoe.stops.size + 1) {
          " Take one away to add another."
        }
      </p>
    }
    <div class="pickers"><AddStop/><CopyCanoe/></div>
  </section>
}

fn lap_text(stops: [Stop]) -> Text {
  if stops.size <= 1 {
    return if stops.is_empty() { "" } else { "She stays moored" }
  }

  round = lap(game.plan.season.lake(), stops)
  if round.waiting == 0 { return "{round.hours} hours" }
  "{round.hours} hours, {round.waiting} of them waiting"
}

fn reorder(move: sortable.Move<Stop>) {
  game.change_canoe(canoe => {
    var stops = copy canoe.stops
    move.apply(edit stops, stop => stop)
    canoe.stops = stops
  })
}

view StopRow(stop: Stop) {
  at = game.canoe.stops.find(stop) else return

  <button
    class="plain order"
    aria-label="Start from {stop.label()}"
    data-tip="Start the round here"
    on.click={game.start_from(stop)}
  >
    {at + 1}
  </button>
  <span class="place">{stop.label()}</span>
  <small class="about">
    match stop {
      :market => "waits for dawn"
      :home(home) => if home.makes is some(good) {
        <GoodIcon good={good}/>
        " sells {good.name}"
      } else {
        "only buys"
      }
    }
  </small>
  <button
    class="ghost icon small"
    aria-label="Remove {stop.label()}"
    on.click={game.toggle_stop(stop)}
  >
    <Icon name={icons.x}/>
  </button>
}

// This does what the map's + buttons do, for a small screen.
view AddStop() {
  live others = all_stops.filter(stop => not game.canoe.stops.has(stop))

  if not @others.is_empty() {
    <Picker title="Add a stop">
      for stop in @others key stop {
        <MenuItem
          aria-disabled={game.plan.refuses_stop(game.paddler, stop)}
          on.click={game.toggle_stop(stop)}
        >
          {stop.label()}
        </MenuItem>
      }
    </Picker>
  }
}

view CopyCanoe() {
  live others = game.plan.crew().filter(other => other != game.paddler)

  if not @others.is_empty() {
    <Picker title="Copy a canoe">
      for other in @others {
        <MenuItem on.click={game.copy_canoe(other)}>"{other.label}’s round and offers"</MenuItem>
      }
    </Picker>
  }
}

// A <select> won't do for a list of things to do, since an arrow key picks from it at once.
view Picker(title: Str, children: view()) {
  <menus.Menu class="picker">
    view label() {
      {title}
      <Icon name={icons.chevron_down}/>
    }
    children()
  </menus.Menu>
}
