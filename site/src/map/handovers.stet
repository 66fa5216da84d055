// Goods that fly from seller to buyer as they're traded, and the coins that fly back.
import ../art { CoinShape, GoodShape }
import ../clock
import ../game
import ../rules/calendar { Hour }
import ../rules/goods { Good }
import ../rules/records { Deal, Party }
import ./layout { Point, site_of }
import ./motion { pose }

// A flight starts this far into its hour, and lasts this many hours.
const delay = 0.3
const flight = 1.7

// All that one party sold of a good to another in an hour, whatever its age.
data Handover { hour: Hour, seller: Party, buyer: Party, good: Good, count: Int }

fn handovers(deals: [Deal]) -> List<Handover> {
  var found = Map<(Hour, Party, Party, Good), Handover>()
  for deal in deals {
    Deal { hour, seller, buyer, good, .. } = deal
    nothing = Handover { hour, seller, buyer, good, count: 0 }
    edit handover = found.get_or_insert((hour, seller, buyer, good), nothing)
    handover.count += deal.count
  }

  found.values()
}

pub view Handovers() {
  live recent =
    handovers(game.month.deals.filter(deal => clock.hour - 1 <= deal.hour <= clock.hour))

  if not clock.is_over {
    for it in @recent key (it.hour, it.seller, it.buyer, it.good) { <Flight handover={it}/> }
  }
}

view Flight(handover: Handover) {
  live progress = (clock.time - F64(handover.hour) - delay) / flight
  live seller = place_of(handover.seller, handover)
  live buyer = place_of(handover.buyer, handover)

  if @progress > 0.0 {
    <g class="flight" opacity={min(1.0, 5.0 * min(@progress, 1.0 - @progress)).to_fixed(2)}>
      <g transform={arc(@buyer, @seller, @progress, -16.0).translation()}>
        <CoinShape/>
      </g>
      <g class="parcel" transform={arc(@seller, @buyer, @progress, 46.0).translation()}>
        <rect x="-23" y="-12" width="46" height="24" rx="12"/>
        <g transform="translate(-9 0) scale(0.9)"><GoodShape good={handover.good}/></g>
        <text x="10" y="5">{handover.count}</text>
      </g>
    </g>
  }
}

// Each good has a path of its own, so that several can fly at once.
fn place_of(party: Party, handover: Handover) -> Point {
  center = match party {
    :home(home) => site_of(:home(home)).moved(0.0, -20.0)
    :canoe(paddler) => pose(paddler, game.month.timetables, F64(handover.hour) + 1.0).at
  }

  center.moved(F64(Int(handover.good) - 1) * 36.0, F64(Int(handover.good) - 1) * -8.0)
}

fn arc(from: Point, to: Point, progress: F64, rise: F64) -> Point {
  from.toward(to, progress).moved(0.0, -rise * 4.0 * progress * (1.0 - progress))
}
