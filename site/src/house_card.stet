// A closer look at one household.
import widgets/dialog
import ./art { GoodIcon }
import ./clock
import ./game
import ./rules/goods { Good }
import ./rules/town { Home, Household }
import ./words

table story(home: Home) -> Str {
  :reed_end    => "They cast their nets from the edge of the reeds, long before it’s light."
  :far_pens    => "They raise fish in acadjas, which are thickets of branches planted in the lake."
  :woodyard    => "They split and dry wood that’s floated over from the western shore."
  :mangrove    => "They cut the dead wood out of the mangroves, and come home hungry."
  :mill        => "Maize comes by road to the lake’s edge, and leaves by water as flour."
  :gari        => "They grate and roast cassava, on the only other dry ground in sight."
  :school      => "It cooks for its pupils out of a month’s grant, and has nothing to sell."
  :old_quarter => "The elders live on their savings, and they count every coin."
  :guesthouse  => "Its visitors eat well, so it pays more than anyone else in town."
}

pub view HouseCard(home: Home, on.close) {
  live household = home.during(game.plan.season)
  live trader = game.month.trader(:home(home), clock.hour)
  live is_stop = game.canoe.stops.has(:home(home))

  <dialog.Dialog class="house-card" aria-label={home.label} on.close={on.close()}>
    <header class="heading">
      <h2>{home.label}</h2>
      <span class="note">
        "{words.moment(clock.hour)} · {@trader.coins.with_noun("coin", "coins")}"
      </span>
    </header>
    <p class="note">{story(home)}</p>
    <ul>
      for good in Good.all {
        <li>
          <div class="heading">
            <strong><GoodIcon good={good}/>" {good.label}"</strong>
            <span class="shelf">"has {@trader.count(good)} of {@household.room_for(good)}"</span>
          </div>
          <p class="habits">{habits(@household, good)}</p>
        </li>
      }
    </ul>
    <footer>
      <button
        on.click={
          game.toggle_stop(:home(home))
          on.close()
        }
      >
        if @is_stop {
          "Take out of {game.paddler.label}’s round"
        } else {
          "Add to {game.paddler.label}’s round"
        }
      </button>
      <button class="primary" autofocus on.click={on.close()}>"Close"</button>
    </footer>
  </dialog.Dialog>
}

fn habits(household: Household, good: Good) -> Text {
  nightly = household.nightly_use(good)
  if household.ask(good) is some(ask) {
    return "Makes {household.output()} a day and uses {nightly}. Sells for {ask.price} or more."
  }

  fed = household.bid(good, nightly) else panic("a household buys what it doesn't make")
  "Uses {nightly} a night. Pays up to {fed.price}, or {fed.price + town.hunger_premium} if it’s short for tonight."
}
