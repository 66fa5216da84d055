// The ledger, with a tab for each of its pages.
import widgets/tabs
import ../clock
import ../words
import ./daybook { Daybook }
import ./journeys { Journeys }
import ./meetings { Meetings }
import ./money { Money }
import ./shortages { Shortages }
import ./spoiled { Spoiled }

table Leaf  | label: Str {
  shortages | "Shortages"
  journeys  | "Wasted journeys"
  money     | "Money"
  spoiled   | "Spoiled fish"
  deals     | "Deals"
  meetings  | "Meetings"
}

pub view LedgerPages() {
  var leaf = Leaf.shortages

  <section class="ledger">
    <header class="heading">
      <h2>"The ledger"</h2>
      <span class="note">
        if clock.is_over { "The whole month" } else { "Up to {words.moment(clock.hour)}" }
      </span>
    </header>
    <tabs.Tabs
      id="ledger"
      class="leaves"
      aria-label="Ledger"
      items={Leaf.all}
      selected={@leaf}
      on.select={@leaf = value}
    >
      view label(each_leaf) { {each_leaf.label} }
    </tabs.Tabs>
    <tabs.Panel id="ledger" class="leaf">
      match @leaf {
        :shortages => <Shortages/>
        :journeys => <Journeys/>
        :money => <Money/>
        :spoiled => <Spoiled/>
        :deals => <Daybook/>
        :meetings => <Meetings/>
      }
    </tabs.Panel>
  </section>
}
