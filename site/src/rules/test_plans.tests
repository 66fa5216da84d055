// Orders, canoes and plans that the tests are built from.
import ./goods { Good, Price }
import ./plan { Canoe, CanoeOffers, Load, Offers, OldestFish, Order, Plan, Stop }
import ./season { Season }
import ./starter { starter_plan }
import ./town { Home }

pub fn buying(price: Price, up_to: Load = 8, cargo: Load = 0) -> Order {
  Order(Offers { buys: true, buy_price: price, up_to, sell_price: 20 }, cargo: cargo)
}

pub fn selling(price: Price, cargo: Load = 0) -> Order {
  Order(Offers { buy_price: 1, sells: true, sell_price: price }, cargo: cargo)
}

pub fn carrying(buy_price: Price, sell_price: Price, up_to: Load = 8, cargo: Load = 0) -> Order {
  Order(Offers { buys: true, buy_price, up_to, sells: true, sell_price }, cargo: cargo)
}

// She makes no offer.
pub fn holding(cargo: Load) -> Order {
  Order(Offers { buy_price: 1, sell_price: 20 }, cargo: cargo)
}

pub fn also_selling(order: Order, price: Price, keeps: Load) -> Order {
  Order { ..order, to_canoes: CanoeOffers { offers: selling(price).offers, keeps } }
}

pub fn also_buying(order: Order, price: Price, up_to: Load) -> Order {
  Order { ..order, to_canoes: CanoeOffers { offers: buying(price, up_to: up_to).offers } }
}

pub fn canoe_with(stops: List<Stop>, orders: List<(Good, Order)>) -> Canoe {
  var canoe = Canoe { stops }
  for (good, order) in orders { canoe.set_order(good, order) }

  canoe
}

// A canoe that calls only at houses.
pub fn round(homes: List<Home>, orders: List<(Good, Order)>) -> Canoe {
  canoe_with(homes.map(home => Stop.home(home)), orders)
}

// The first of these canoes is Afi's, the second Sika's, and so on.
pub fn plan_with(canoes: List<Canoe>) -> Plan {
  var made = Plan {}
  for i, canoe in canoes { made.canoes[i] = canoe }

  made
}

// In Low water, only the first three stops of each round are kept.
pub fn in_season(plan: Plan, season: Season) -> Plan {
  var canoes = copy plan.canoes
  if season == :low_water {
    for edit canoe in canoes { canoe.stops.truncate(3) }
  }

  Plan { season, canoes }
}

// The season's starter plan, but for the price at which Afi buys fish.
pub fn priced(season: Season, price: Price) -> Plan {
  var made = starter_plan(season)
  made.canoes[0].orders[0].offers.value.buy_price = price
  made
}

// Calm water's starter plan, after changes to Afi's round, offers and cargo, and to Sika's flour.
pub fn worked_on() -> Plan {
  var made = starter_plan(:calm)
  made.canoes[0].toggle_stop(:home(:mill))
  made.canoes[0].set_order(:fish, carrying(7, 11, up_to: 5, cargo: 2))
  made.canoes[0].orders[2].switch_other_offers(true)
  made.canoes[1].orders[2].offers.value.sell_price = 9
  made
}

// Only Afi goes out. She takes flour from the mill to the school twice a day, buying up to 4 at 5
// and selling at 7, which is simple enough to follow by hand.
pub fn flour_shuttle() -> Plan {
  plan_with([round([:mill, :school], [(:flour, carrying(5, 7, up_to: 4))])])
}

// Afi has 8 flour, which she sells to houses at 9, and to canoes at 5 keeping 3. Sika waits at the
// market, and would buy all 8 at 6.
pub fn flour_kept_back(stops: List<Stop>) -> Plan {
  plan_with([
    canoe_with(stops, [(:flour, also_selling(selling(9, cargo: 8), 5, 3))]),
    canoe_with([:market], [(:flour, buying(6))]),
  ])
}

// Afi buys flour from the mill at 5 until she has 4, and from canoes at 9 until she has 10.
pub fn flour_topped_up() -> Plan {
  plan_with([
    canoe_with([:home(:mill), :market], [(:flour, also_buying(buying(5, up_to: 4), 9, 10))]),
    canoe_with([:market], [(:flour, selling(7, cargo: 16))]),
  ])
}

// Afi fetches fish from Reed End, and sells it only to canoes, at 5 keeping 4.
pub fn fish_for_canoes() -> Plan {
  fetching = also_selling(buying(4, up_to: 10, cargo: 6), 5, 4)
  plan_with([
    canoe_with([:market, :home(:reed_end)], [(:fish, fetching)]),
    canoe_with([:market], [(:fish, buying(5, up_to: 16))]),
  ])
}

// Afi waits at the market with 8 to sell at 5. Sika takes 2 at a time to the school, and asks 6.
pub fn school_run(oldest_fish: OldestFish, good: Good = :fish) -> Plan {
  sika = canoe_with([:market, :home(:school)], [(good, carrying(5, 6, up_to: 2))])
  plan_with([canoe_with([:market], [(good, selling(5, cargo: 8))]), Canoe { ..sika, oldest_fish }])
}

pub fn with_every_switch_on(plan: Plan) -> Plan {
  var switched = copy plan
  for seat in 0..5 {
    for good in Good.all {
      switched.canoes[seat].orders[Int(good)].switch_other_offers(true)
    }
  }

  switched
}
