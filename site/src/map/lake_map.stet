// The picture of the town.
import ../game
import ../rules/town { Home }
import ./buildings { Building, MarketStalls }
import ./layout { height, site_of, width }
import ./scenery { Scenery }

pub view LakeMap() {
  live season = game.plan.season

  <svg
    class="lake season-{@season.name}"
    viewBox="0 0 {width} {height}"
    role="group"
    aria-label="The town"
  >
    <Scenery season={@season}/>
    <g transform={site_of(:market).translation()}><MarketStalls/></g>
    for home in Home.all {
      <g transform={site_of(:home(home)).translation()}><Building home={home}/></g>
    }
  </svg>
}
