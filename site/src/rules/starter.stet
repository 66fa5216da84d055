// The plan that each season starts from. It shows a relay at the market and a plain round, and it
// leaves the east of the town for the player to see to.
import ./month
import ./plan { Canoe, Offers, Order, Plan }
import ./season { Season }

// These are functions and not constants, so that the prover can see that `starter_plan` returns.
fn fish_fetcher() -> Canoe {
  Canoe {
    stops: [:home(:reed_end), :home(:guesthouse), :market],
    orders: [
      Order(Offers { buys: true, buy_price: 4, up_to: 8, sells: true, sell_price: 6 }),
      Order(Offers { buy_price: 3, sell_price: 6 }),
      Order(Offers { buys: true, buy_price: 8, up_to: 4, sells: true, sell_price: 9 }, cargo: 4),
    ],
  }
}

fn flour_carrier() -> Canoe {
  Canoe {
    stops: [:market, :home(:school), :home(:mill)],
    orders: [
      Order(Offers { buys: true, buy_price: 6, up_to: 4, sells: true, sell_price: 8 }),
      Order(Offers { buy_price: 3, sell_price: 6 }),
      Order(Offers { buys: true, buy_price: 5, up_to: 10, sells: true, sell_price: 7 }, cargo: 6),
    ],
  }
}

fn wood_carrier() -> Canoe {
  Canoe {
    stops: [:home(:woodyard), :home(:old_quarter), :home(:guesthouse), :home(:far_pens)],
    orders: [
      Order(Offers { buy_price: 4, sell_price: 7 }),
      Order(Offers { buys: true, buy_price: 3, up_to: 12, sells: true, sell_price: 7 }, cargo: 6),
      Order(Offers { buy_price: 5, sell_price: 8 }),
    ],
  }
}

pub fn starter_plan(season: Season) -> Plan {
  var bayi = wood_carrier()
  if season == :low_water { bayi.toggle_stop(:home(:far_pens)) }
  Plan { season, canoes: [fish_fetcher(), flour_carrier(), bayi, Canoe {}, Canoe {}] }
}

test "the starter's canoes hand both fish and flour to each other" {
  deals = month.Month(starter_plan(each(Season.all))).deals
  handed = deals.filter(deal => deal.seller is :canoe(_) and deal.buyer is :canoe(_))
  expect handed.any(deal => deal.good == :fish) and handed.any(deal => deal.good == :flour)
}
