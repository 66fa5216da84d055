// The picture of the town.
import ../game
import ../rules/town { Home }
import ./buildings { Building, MarketStalls }
import ./canoes { Canoe }
import ./handovers { Handovers }
import ./layout { height, site_of, width }
import ./route { RouteLine, StopButton }
import ./scenery { Scenery }
import ./signs { HouseSign, MarketSign }

pub view LakeMap() {
  live season = game.plan.season

  <svg
    class="lake season-{@season.name} paddler-{game.paddler.name}"
    viewBox="0 0 {width} {height}"
    role="group"
    aria-label="The town"
  >
    <Scenery season={@season}/>
    <RouteLine/>
    <g transform={site_of(:market).translation()}>
      <MarketStalls/>
      <MarketSign/>
      <StopButton stop={:market}/>
    </g>
    for home in Home.all {
      <g class="house-{home.name}" transform={site_of(:home(home)).translation()}>
        <Building home={home}/>
        <HouseSign home={home}/>
        <StopButton stop={:home(home)}/>
      </g>
    }
    for paddler in game.plan.crew() { <Canoe paddler={paddler}/> }
    <Handovers/>
  </svg>
}
