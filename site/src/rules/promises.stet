// The words that a month's claims are written in. None of this runs. It's written from README.md's
// rules and the player's plan, and not from the code that deals. It does share the town's figures,
// the calendar and the seating, which are tested, and `worth`, which has claims of its own.
import ./calendar { Day, Hour, day_of, days_a_month }
import ./goods { Good, fish_life, worth }
import ./market { Market }
import ./plan { CanoeOffers, Paddler, Plan }
import ./records { Deal, Meeting, Party, Shortage, Spoilage }
import ./season { Season }
import ./timetable { Step }
import ./town { Home, usual_ask, usual_bid }
import ./trade { Trader, has_gained, is_oldest }

// Everybody has a seat.
pub spec fn is_seated(market: Market) -> Bool { market.traders.size == 14 }

pub spec fn eats(party: Party, good: Good, season: Season) -> Int {
  if party is :home(home) { home.during(season).nightly_use(good) } else { 0 }
}

pub spec fn makes(party: Party, good: Good, season: Season) -> Int {
  if party is :home(home) and home.makes == good { home.during(season).output() } else { 0 }
}

// A canoe starts with her cargo, and with what's left of 100 coins. A household starts with its
// savings, a day's output and two nights' supply of the rest. All of it is dated the first day.
pub spec fn is_fair_opening_for(plan: Plan, party: Party, trader: Trader) -> Bool {
  match party {
    :home(home) => trader.coins == home.savings and every good: Good {
      count = if home.makes == good {
        makes(party, good, plan.season)
      } else {
        2 * eats(party, good, plan.season)
      }

      every day: Day { trader.made_by(good, day) == count }
    }
    :canoe(paddler) => {
      canoe = plan.canoes[Int(paddler)]
      if canoe.stops.is_empty() { return trader.coins == 0 and trader.items.is_empty() }
      cost = Good.all.sum(good => canoe.orders[Int(good)].cargo * usual_ask(good))
      trader.coins == 100 - cost and trader.capacity == 16 and every good: Good {
        every day: Day { trader.made_by(good, day) == canoe.orders[Int(good)].cargo }
      }
    }
  }
}

pub spec fn is_fair_opening(plan: Plan, market: Market) -> Bool {
  opaque

  is_seated(market) and every party: Party {
    is_fair_opening_for(plan, party, market.traders[party.seat()])
  }
}

// A canoe's other offers for this good, if they're switched on and it's a canoe that she's facing.
spec fn other_offers(plan: Plan, paddler: Paddler, facing: Party, good: Good) -> CanoeOffers? {
  offers = try plan.canoes[Int(paddler)].orders[Int(good)].to_canoes
  if offers.is_on and facing is :canoe(_) { offers } else { none }
}

pub spec fn sells(plan: Plan, seller: Party, buyer: Party, good: Good) -> Bool {
  match seller {
    :home(home) => home.makes == good
    :canoe(paddler) => other_offers(plan, paddler, buyer, good)?.offers.value.sells
      else plan.canoes[Int(paddler)].orders[Int(good)].offers.value.sells
  }
}

pub spec fn buys(plan: Plan, seller: Party, buyer: Party, good: Good) -> Bool {
  match buyer {
    :home(home) => home.makes != good
    :canoe(paddler) => other_offers(plan, paddler, seller, good)?.offers.value.buys
      else plan.canoes[Int(paddler)].orders[Int(good)].offers.value.buys
  }
}

// The least that a seller takes for an item of this age.
pub spec fn least(plan: Plan, seller: Party, buyer: Party, good: Good, age: Int) -> Int {
  :canoe(paddler) = seller else return worth(usual_ask(good), good, age)
  canoe = plan.canoes[Int(paddler)]
  price = other_offers(plan, paddler, buyer, good)?.offers.value.sell_price
    else canoe.orders[Int(good)].offers.value.sell_price
  if canoe.marks_down { worth(price, good, age) } else { price }
}

// The most that a buyer who already has `held` pays for one more, of this age.
pub spec fn most(plan: Plan, seller: Party, buyer: Party, good: Good, age: Int, held: Int) -> Int {
  match buyer {
    :home(home) => {
      hunger = if held < eats(buyer, good, plan.season) { 3 } else { 0 }
      worth(usual_bid(good) + home.premium + hunger, good, age)
    }
    :canoe(paddler) => {
      usual = plan.canoes[Int(paddler)].orders[Int(good)].offers.value.buy_price
      worth(other_offers(plan, paddler, seller, good)?.offers.value.buy_price else usual, good, age)
    }
  }
}

// A buyer stops once they have this many.
pub spec fn wants(plan: Plan, seller: Party, buyer: Party, good: Good) -> Int {
  match buyer {
    :home(home) => home.during(plan.season).room_for(good)
    :canoe(paddler) => other_offers(plan, paddler, seller, good)?.offers.value.up_to
      else plan.canoes[Int(paddler)].orders[Int(good)].offers.value.up_to
  }
}

// A household takes any age, and so does a trader, but for fish that's older than she was told to
// buy.
pub spec fn takes_age(plan: Plan, buyer: Party, good: Good, age: Int) -> Bool {
  :canoe(paddler) = buyer else return true
  days = plan.canoes[Int(paddler)].oldest_fish.days else return true
  good != :fish or age <= days
}

// A seller stops once they're down to this many.
pub spec fn keeps(plan: Plan, seller: Party, buyer: Party, good: Good) -> Int {
  :canoe(paddler) = seller else return eats(seller, good, plan.season)
  other_offers(plan, paddler, buyer, good)?.keeps else 0
}

// A household takes a canoe's offer. Two canoes split the difference, and the buyer keeps an odd
// coin.
pub spec fn agreed(seller: Party, buyer: Party, ask: Int, bid: Int) -> Int {
  if seller is :home(_) { bid } else if buyer is :home(_) { ask } else { (ask + bid) / 2 }
}

// Both sides have an offer that allows the deal, down to its last item.
pub spec fn keeps_limits(plan: Plan, deal: Deal, seller_has: Int, buyer_has: Int) -> Bool {
  ask = least(plan, deal.seller, deal.buyer, deal.good, deal.age)
  bid = most(plan, deal.seller, deal.buyer, deal.good, deal.age, buyer_has + deal.count - 1)
  sells(plan, deal.seller, deal.buyer, deal.good)
    and buys(plan, deal.seller, deal.buyer, deal.good)
    and takes_age(plan, deal.buyer, deal.good, deal.age)
    and ask <= deal.price <= bid
    and deal.price == agreed(deal.seller, deal.buyer, ask, bid)
    and buyer_has + deal.count <= wants(plan, deal.seller, deal.buyer, deal.good)
    and seller_has - deal.count >= keeps(plan, deal.seller, deal.buyer, deal.good)
}

// The seller's oldest go to the buyer with their date, the price goes the other way, and that's
// all.
pub spec fn is_carried_out(deal: Deal, before: Market, after: Market) -> Bool {
  if not is_seated(before) or not is_seated(after) { return false }
  (from, to) = (deal.seller.seat(), deal.buyer.seat())
  date = day_of(deal.hour) - deal.age
  from != to
    and deal.count >= 1
    and 0 <= date <= days_a_month
    and before.traders[from].made_by(deal.good, date - 1) == 0
    and has_gained(after.traders[from], before.traders[from], deal.good, date, deal.count)
    and has_gained(before.traders[to], after.traders[to], deal.good, date, deal.count)
    and after.traders[from].coins == before.traders[from].coins + deal.price * deal.count
    and after.traders[to].coins == before.traders[to].coins - deal.price * deal.count
    and every seat, trader in after.traders {
      trader.capacity == before.traders[seat].capacity
        and (seat == from or seat == to or trader == before.traders[seat])
    }
}

pub spec fn held(market: Market, party: Party, good: Good) -> Int {
  if is_seated(market) { market.traders[party.seat()].count(good) } else { 0 }
}

pub spec fn is_fair_deal(plan: Plan, deal: Deal, before: Market, after: Market) -> Bool {
  opaque

  is_carried_out(deal, before, after)
    and keeps_limits(
      plan,
      deal,
      held(before, deal.seller, deal.good),
      held(before, deal.buyer, deal.good),
    )
}

// An hour's trading. `markets` has the market as the hour begins, and after each of its deals.
pub spec data Session { deals: List<Deal>, markets: List<Market> }

pub spec fn Session.is_fair(self, plan: Plan, hour: Int, opening: Market, closing: Market) -> Bool {
  @markets.size == @deals.size + 1
    and identical(@markets[0], opening)
    and identical(@markets[@deals.size], closing)
    and every i, deal in @deals {
      deal.hour == hour and is_fair_deal(plan, deal, @markets[i], @markets[i + 1])
    }
}

// Overnight, a party's oldest goods go for supper, and so does any fish that's then too old. Only a
// maker gets new ones, which are dated the next day. Everything else keeps its date.
pub spec fn is_fair_night_for(
  party: Party,
  good: Good,
  season: Season,
  day: Day,
  dusk: Trader,
  dawn: Trader,
) -> Bool {
  too_old = if good == :fish { dusk.made_by(:fish, day + 1 - fish_life) } else { 0 }
  gone = max(eats(party, good, season), too_old)
  made = dawn.made_by(good, days_a_month) - max(0, dusk.made_by(good, days_a_month) - gone)
  (dawn.coins, dawn.capacity) == (dusk.coins, dusk.capacity)
    and 0 <= made <= makes(party, good, season)
    and every date: Day {
      kept = max(0, dusk.made_by(good, date) - gone)
      dawn.made_by(good, date) == kept + if date > day { made } else { 0 }
    }
}

pub spec fn is_fair_night(season: Season, day: Day, dusk: Market, dawn: Market) -> Bool {
  opaque

  is_seated(dusk) and is_seated(dawn) and every party: Party {
    every good: Good {
      seat = party.seat()
      is_fair_night_for(party, good, season, day, dusk.traders[seat], dawn.traders[seat])
    }
  }
}

// Nothing changes in an hour but by its fair deals and then, if it's the day's last, a fair night.
pub spec fn is_fair_hour(
  plan: Plan,
  hour: Hour,
  before: Market,
  session: Session,
  after: Market,
) -> Bool {
  opaque

  closing = session.markets.last() else return false
  session.is_fair(plan, hour, before, closing)
    and if hour % 12 == 11 {
      is_fair_night(plan.season, day_of(hour), closing, after)
    } else {
      identical(after, closing)
    }
}

// What a trader is doing in this hour, or none if she's ashore.
spec fn step_of(plan: Plan, timetables: [List<Step>], paddler: Paddler, hour: Hour) -> Step? {
  if plan.canoes[Int(paddler)].stops.is_empty() { return none }
  (try timetables.get(Int(paddler))).get(hour)
}

// A canoe is calling at the house, or two canoes come together, pass, or are together at dawn.
pub spec fn can_meet(
  plan: Plan,
  timetables: [List<Step>],
  hour: Hour,
  one: Party,
  other: Party,
) -> Bool {
  match (one, other) {
    (:home(_), :home(_)) => false
    (:canoe(paddler), :home(home)) | (:home(home), :canoe(paddler)) => {
      step = step_of(plan, timetables, paddler, hour) else return false
      step.from == step.to and step.bound_for == :home(home)
    }
    (:canoe(first), :canoe(second)) => {
      a = step_of(plan, timetables, first, hour) else return false
      b = step_of(plan, timetables, second, hour) else return false
      comes_together = a.to == b.to and (a.from != b.from or hour % 12 == 0)
      passes = a.to != b.to and (a.from, a.to) == (b.to, b.from)
      first != second and (comes_together or passes)
    }
  }
}

// In this hour, she calls at the house with an offer to sell fish, which it's one to buy.
pub spec fn offers_fish(
  plan: Plan,
  timetables: [List<Step>],
  hour: Hour,
  paddler: Paddler,
  home: Home,
) -> Bool {
  can_meet(plan, timetables, hour, :canoe(paddler), :home(home))
    and sells(plan, :canoe(paddler), :home(home), :fish)
    and buys(plan, :canoe(paddler), :home(home), :fish)
}

// The house is short of fish, threw some out the night before, and has been offered none since.
pub spec fn follows_spoiling(
  plan: Plan,
  timetables: [List<Step>],
  spoilage: [Spoilage],
  shortage: Shortage,
) -> Bool {
  shortage.good == :fish
    and spoilage.any(it => it.party == :home(shortage.home) and it.day == shortage.day - 1)
    and every hour: Hour {
      every paddler: Paddler {
        day_of(hour) != shortage.day
          or not offers_fish(plan, timetables, hour, paddler, shortage.home)
      }
    }
}

// Both sides' limits allow a sale of the seller's oldest, and the buyer has the money and the room.
pub spec fn can_sell(
  plan: Plan,
  hour: Hour,
  market: Market,
  seller: Party,
  buyer: Party,
  good: Good,
) -> Bool {
  opaque

  if not is_seated(market) { return false }
  (from, to) = (market.traders[seller.seat()], market.traders[buyer.seat()])
  sells(plan, seller, buyer, good)
    and buys(plan, seller, buyer, good)
    and from.count(good) > keeps(plan, seller, buyer, good)
    and to.count(good) < wants(plan, seller, buyer, good)
    and to.items.size < to.capacity
    and any item in from.items {
      age = day_of(hour) - item.made_on
      ask = least(plan, seller, buyer, good, age)
      bid = most(plan, seller, buyer, good, age, to.count(good))
      item.good == good
        and is_oldest(item, from.items)
        and takes_age(plan, buyer, good, age)
        and ask <= bid
        and agreed(seller, buyer, ask, bid) <= to.coins
    }
}

pub spec fn is_between(deal: Deal, one: Party, other: Party) -> Bool {
  (deal.seller, deal.buyer) == (one, other) or (deal.seller, deal.buyer) == (other, one)
}

// If the deal is between two canoes, both are out, and one of these meetings is theirs in its hour.
pub spec fn is_at_a_meeting(plan: Plan, deal: Deal, meetings: [Meeting]) -> Bool {
  deal.seller is :home(_) or deal.buyer is :home(_) or any meeting in meetings {
    meeting.hour == deal.hour
      and is_between(deal, :canoe(meeting.one), :canoe(meeting.other))
      and Int(meeting.one) < Int(meeting.other)
      and not plan.canoes[Int(meeting.one)].stops.is_empty()
      and not plan.canoes[Int(meeting.other)].stops.is_empty()
  }
}

// These are two canoes, and this hour the buyer has sold that good to the seller.
pub spec fn Session.would_undo(self, seller: Party, buyer: Party, good: Good) -> Bool {
  seller is :canoe(_) and buyer is :canoe(_) and any deal in @deals {
    (deal.seller, deal.buyer, deal.good) == (buyer, seller, good)
  }
}

// In this market no sale is possible between these two, but of a good that went the other way.
pub spec fn Session.leaves_no_sale(
  self,
  plan: Plan,
  hour: Hour,
  market: Market,
  one: Party,
  other: Party,
) -> Bool {
  every good: Good {
    (@would_undo(one, other, good) or not can_sell(plan, hour, market, one, other, good))
      and (@would_undo(other, one, good) or not can_sell(plan, hour, market, other, one, good))
  }
}

// Two parties go on dealing, with nobody else in between, until no sale is left to them.
pub spec fn Session.finishes_business(self, plan: Plan, hour: Hour) -> Bool {
  opaque

  @markets.size == @deals.size + 1 and every i, deal in @deals {
    (i + 1 < @deals.size and is_between(@deals[i + 1], deal.seller, deal.buyer))
      or @leaves_no_sale(plan, hour, @markets[i + 1], deal.seller, deal.buyer)
  }
}

// No good goes both ways between two canoes.
pub spec fn Session.is_one_way(self) -> Bool {
  opaque

  every deal in @deals { not @would_undo(deal.seller, deal.buyer, deal.good) }
}

// At some moment of the hour, these two had no sale left to make.
pub spec fn Session.has_settled(self, plan: Plan, hour: Hour, one: Party, other: Party) -> Bool {
  opaque

  any market in @markets { @leaves_no_sale(plan, hour, market, one, other) }
}

// Only those who meet make deals, and all who meet get to a point where they can make no more.
pub spec fn Session.follows_meetings(
  self,
  plan: Plan,
  timetables: [List<Step>],
  hour: Hour,
) -> Bool {
  opaque

  (every deal in @deals { can_meet(plan, timetables, hour, deal.seller, deal.buyer) })
    and every one: Party {
      every other: Party {
        if can_meet(plan, timetables, hour, one, other) { @has_settled(plan, hour, one, other) }
      }
    }
}
