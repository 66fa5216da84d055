// The panel in which each canoe is given its instructions.
import widgets/tabs
import ../game
import ../rules/plan { Paddler }
import ./cargo { Aboard, StartingCargo }
import ./offers { StandingOffers }
import ./round { Round }

pub view Fleet() {
  <aside class="fleet paddler-{game.paddler.name}" aria-label="Canoes">
    <tabs.Tabs
      id="fleet"
      class="crew"
      aria-label="Traders"
      items={Paddler.all}
      selected={game.paddler}
      on.select={game.choose(value)}
    >
      view label(paddler) {
        <span
          class="dot paddler-{paddler.name}"
          class.ashore={game.plan.canoe(paddler).is_ashore()}
        ></span>
        {paddler.label}
      }
    </tabs.Tabs>
    <tabs.Panel id="fleet" class="instructions" key={(game.plan.season, game.paddler)}>
      <Round/>
      <StandingOffers/>
      <StartingCargo/>
      if not game.canoe.is_ashore() { <Aboard/> }
    </tabs.Panel>
  </aside>
}
