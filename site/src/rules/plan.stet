// What the player decides: each canoe's round, starting cargo and standing offers.
import format { Flat }
import json { Json }
import ./calendar { Day }
import ./goods { Good, Item, Price }
import ./lake { Spot }
import ./season { Season }
import ./town { Home }
import ./trade { Ask, Bid, Trader }

pub table Paddler | label: Str {
  afi             | "Afi"
  sika            | "Sika"
  bayi            | "Bayi"
  dansi           | "Dansi"
  yabo            | "Yabo"
}

pub type Stop = market | home(Home)

pub const all_stops: List<Stop> = Home.all.map(home => Stop.home(home)) + [Stop.market]

pub fn Stop.spot(self) -> Spot {
  if self is :home(home) { home.spot } else { :market }
}

pub fn Stop.label(self) -> Str {
  if self is :home(home) { home.label } else { "Floating Market" }
}

pub const hold_size = 16

// Each trader starts with this many coins, and her starting cargo is paid for out of them.
pub const stake = 100

pub type Load = Int where 0 <= it <= hold_size, "A canoe holds 0 to 16."

// A canoe's offers to buy and to sell one good. A price is remembered while its offer is off.
pub data Offers {
  buys: Bool = false,
  buy_price: Price,
  up_to: Load = 8,
  sells: Bool = false,
  sell_price: Price,
}

// A canoe's instructions for one good. In a saved plan or a link, the fields of a `Flat` are
// written as the record's own. In the code, they're its `.value`.
pub data Order {
  cargo: Load = 0,
  offers: Flat<Offers>,
  // This is none until it's first switched on. While it's on, `offers` are for households only.
  to_canoes: CanoeOffers? = none,
}

pub fn Order.new(offers: Offers, cargo: Load = 0) -> Order { Order { cargo, offers: Flat(offers) } }

// Her other offers to canoes. She sells to them only while she has more than `keeps`.
pub data CanoeOffers { is_on: Bool = true, offers: Flat<Offers>, keeps: Load = 0 }

// Whom a canoe is dealing with.
pub type Facing = houses | canoes

pub fn Order.has_other_offers(self) -> Bool { @to_canoes?.is_on else false }

// The offers that are in force.
pub fn Order.offers_to(self, facing: Facing) -> Offers {
  if facing == :canoes and @to_canoes is some(others) and others.is_on {
    return others.offers.value
  }

  @offers.value
}

pub fn Order.keeps_from(self, facing: Facing) -> Load {
  if facing == :canoes and @to_canoes is some(others) and others.is_on { others.keeps } else { 0 }
}

pub fn Order.switch_other_offers(edit self, is_on: Bool) {
  claim @has_other_offers() == is_on
  claim self == Order { ..old self, to_canoes: @to_canoes }

  // The first time, switching them on changes no offer. After that, they're remembered.
  claim if old @to_canoes is some(earlier) {
    @to_canoes == CanoeOffers { ..earlier, is_on }
  } else {
    @offers_to(:canoes) == old @offers_to(:canoes)
      and @keeps_from(:canoes) == old @keeps_from(:canoes)
      and (@to_canoes is none) == not is_on
  }

  if edit @to_canoes is some(others) {
    others.is_on = is_on
  } else if is_on {
    @to_canoes = CanoeOffers { offers: @offers }
  }
}

fn idle_order(good: Good) -> Order {
  Order(Offers { buy_price: town.usual_ask(good), sell_price: town.usual_ask(good) + 3 })
}

fn has_repeats(stops: [Stop]) -> Bool { stops.any(stop => stops.count(other => other == stop) > 1) }

// The oldest fish that a trader will buy.
pub table OldestFish | label: Str   | days: Size? {
  any_age            | "Any age"    | none
  two_days           | "2 days old" | 2
  one_day            | "1 day old"  | 1
  fresh              | "Fresh only" | 0
}

pub data Canoe {
  stops: List<Stop> = [],
  orders: [Order; 3] = [idle_order(:fish), idle_order(:firewood), idle_order(:flour)],
  marks_down: Bool = true,
  oldest_fish: OldestFish = :any_age,
} where not has_repeats(stops) and orders.sum(order => order.cargo) <= hold_size

pub data Plan {
  season: Season = :calm,
  canoes: [Canoe; 5] = [Canoe {}, Canoe {}, Canoe {}, Canoe {}, Canoe {}],
} where canoes.all(canoe => season.allows_round(canoe.stops.size))

pub Plan is Json

pub fn Plan.canoe(self, paddler: Paddler) -> read Canoe { @canoes[Int(paddler)] }

// The stop isn't in her round, and the season allows her no more.
pub fn Plan.refuses_stop(self, paddler: Paddler, stop: Stop) -> Bool {
  stops = @canoe(paddler).stops
  not stops.has(stop) and not @season.allows_round(stops.size + 1)
}

// When these two meet, one offers to sell this good and the other to buy it.
pub fn Plan.offers_match(self, seller: Paddler, buyer: Paddler, good: Good) -> Bool {
  @canoe(seller).ask(good, :canoes) is not none and @canoe(buyer).bid(good, :canoes) is not none
}

// Everyone on the first morning, in the order of their seats in the market.
pub fn Plan.opening(self) -> List<Trader> {
  Home.all.map(home => home.during(@season).opening()) + @canoes.map(canoe => canoe.opening())
}

// The traders who go out this month.
pub fn Plan.crew(self) -> List<Paddler> {
  claim every paddler: Paddler {
    result.has(paddler) == (@canoes[Int(paddler)].stops.size > 0)
  }

  claim every later in 0..result.size {
    every earlier in 0..later { Int(result[earlier]) < Int(result[later]) }
  }

  Paddler.all.filter(paddler => not @canoe(paddler).is_ashore())
}

// A canoe with no stops takes no part in the month.
pub fn Canoe.is_ashore(self) -> Bool { @stops.is_empty() }

pub fn Canoe.order(self, good: Good) -> Order { @orders[Int(good)] }

pub fn Canoe.ask(self, good: Good, facing: Facing) -> Ask? {
  order = @order(good)
  offers = order.offers_to(facing)
  if not offers.sells { return none }
  Ask { price: offers.sell_price, marks_down: @marks_down, keeps: order.keeps_from(facing) }
}

pub fn Canoe.bid(self, good: Good, facing: Facing) -> Bid? {
  offers = @order(good).offers_to(facing)
  if not offers.buys { return none }
  max_age = if good == :fish { @oldest_fish.days } else { none }
  Bid { price: offers.buy_price, up_to: offers.up_to, max_age }
}

pub fn Canoe.cargo(self) -> Int { @orders.sum(order => order.cargo) }

// What's left of the stake, once the starting cargo has been bought at its makers' prices.
pub fn Canoe.purse(self) -> Size {
  stake - Good.all.sum(good => @order(good).cargo * town.usual_ask(good))
}

// The canoe on the first morning.
pub fn Canoe.opening(self) -> Trader {
  claim if @is_ashore() {
    result.coins == 0 and result.items.is_empty()
  } else {
    (result.coins, result.capacity) == (@purse(), hold_size) and every good: Good {
      every day: Day { result.made_by(good, day) == @order(good).cargo }
    }
  }

  if @is_ashore() { return Trader(0, 0) }
  var trader = Trader(@purse(), hold_size)
  for done, good in Good.all {
    invariant trader.items.size == @orders[..done].sum(order => order.cargo)
    invariant every it: Good {
      every day: Day {
        trader.made_by(it, day) == if Int(it) < done { @order(it).cargo } else { 0 }
      }
    }

    trader.store(Item { good, made_on: 0 }, @order(good).cargo)
  }

  trader
}

// Adds the stop to the end of the round, or takes it out if it's there already.
pub fn Canoe.toggle_stop(edit self, stop: Stop) {
  claim @stops.has(stop) != (old @stops).has(stop)
  claim @stops.filter(it => it != stop) == (old @stops).filter(it => it != stop)

  // allow(slow-guard): A round has at most ten stops.
  if @stops.has(stop) { @stops.retain(other => other != stop) } else { @stops.push(stop) }
}

// Turns the round so that it begins at this stop. That's how canoes on one round are spaced out.
pub fn Canoe.start_from(edit self, stop: Stop) {
  claim if (old @stops).has(stop) { @stops.first() == stop }
  claim any turn in 0..=@stops.size { @stops == (old @stops)[turn..] + (old @stops)[..turn] }

  at = @stops.find(stop) else return

  // allow(slow-guard): A round has at most ten stops.
  @stops = @stops[at..] + @stops[..at]
}

// Starting cargo that wouldn't fit beside the other goods is left behind.
// allow(slow-guard): There are only three orders to add up.
pub fn Canoe.set_order(edit self, good: Good, order: Order) {
  claim Order { ..@order(good), cargo: order.cargo } == order
  claim @order(good).cargo == order.cargo
    or (@order(good).cargo < order.cargo and @cargo() == hold_size)
  claim every other: Good { other == good or @order(other) == old @order(other) }

  room = hold_size - @cargo() + @order(good).cargo
  @orders[Int(good)] = Order { ..order, cargo: min(order.cargo, room) }
}

test "starting cargo is paid for from the stake, and can't overfill the hold" {
  var canoe = Canoe { stops: [:market] }
  canoe.set_order(:fish, Order { ..canoe.order(:fish), cargo: 6 })
  canoe.set_order(:flour, Order { ..canoe.order(:flour), cargo: 14 })
  trader = canoe.opening()
  expect Good.all.map(good => trader.count(good)) == [6, 0, 10]
  expect trader.coins == 100 - 6 * 4 - 10 * 5
}

test "the stake covers a full hold of any good" {
  for good in Good.all { expect hold_size * town.usual_ask(good) <= stake }
}

test "a stop that's chosen twice is taken out again" {
  var canoe = Canoe {}
  for stop in [Stop.home(:mill), :market, :home(:school), :market] { canoe.toggle_stop(stop) }

  expect canoe.stops == [:home(:mill), :home(:school)]
}
