// The picture of the town.
import ../game
import ../ledger/books
import ../rules/town { Home }
import ./berths { lane_of }
import ./buildings { Building, MarketStalls }
import ./canoes { Canoe }
import ./handovers { Handovers }
import ./layout { height, site_of, width }
import ./route { RouteLine, StopButton }
import ./scenery { Scenery }
import ./signs { HouseSign, MarketSign }
import ./victory { Victory }

pub view LakeMap(on.open: Home) {
  live season = game.plan.season

  <svg
    class="lake season-{@season.name} paddler-{game.paddler.name}"
    viewBox="0 0 {width} {height}"
    role="group"
    aria-label="The town"
  >
    <Scenery season={@season}/>
    if books.is_won { <Victory/> }
    <RouteLine/>
    <g transform={site_of(:market).translation()}>
      <MarketStalls/>
      <MarketSign/>
      <StopButton stop={:market}/>
    </g>
    for home in Home.all {
      <g class="house-{home.name}" transform={site_of(:home(home)).translation()}>
        <House home={home} on.open={on.open(home)}/>
        <StopButton stop={:home(home)}/>
      </g>
    }
    for paddler in game.plan.crew().sorted_by(lane_of) { <Canoe paddler={paddler}/> }
    <Handovers/>
  </svg>
}

view House(home: Home, on.open) {
  <g
    class="house"
    role="button"
    tabindex="0"
    aria-label="About {home.label}"
    on.click={on.open()}
    on.keydown.enter.prevent={on.open()}
    on.keydown.space.prevent={on.open()}
  >
    <rect class="outline" x="-74" y="-70" width="148" height="121" rx="12"/>
    <Building home={home}/>
    <HouseSign home={home}/>
  </g>
}
