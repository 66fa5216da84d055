// Plans drawn at random, for the tests that check whole months.
import format { Flat }
import random
import ./goods { Good }
import ./month { Month }
import ./plan { Canoe, CanoeOffers, Offers, OldestFish, Order, Paddler, Plan }
import ./reasons { Cause, Outcome, Refusal }
import ./records { Party }
import ./season { Season }
import ./test_plans { in_season, plan_with }

// How many plans of each kind are tried in each season.
pub const seeds = 25

// Most plans drawn at random would never trade, so this one leans toward offers that are on, at
// prices near the households' limits.
fn busy_canoe(edit dice: random.Rng) -> Canoe {
  var stops = copy plan.all_stops
  dice.shuffle(edit stops)
  stops.truncate(dice.below(7))
  var canoe = Canoe { stops, marks_down: dice.below(3) > 0 }
  for good in Good.all {
    canoe.set_order(good, Order {
      cargo: dice.below(9),
      offers: Flat(Offers {
        buys: dice.below(4) > 0,
        buy_price: 2 + dice.below(8),
        up_to: dice.below(17),
        sells: dice.below(4) > 0,
        sell_price: 3 + dice.below(11),
      }),
    })
  }

  canoe
}

// More often than not, this is at one end of the range or next to it.
fn leaning_to_ends(edit dice: random.Rng, low: Int, high: Int) -> Int {
  match dice.below(6) {
    0 => low
    1 => low + 1
    2 => high - 1
    3 => high
    else => low + dice.below(high - low + 1)
  }
}

// She has up to ten stops, a hold that may be full of one good, and prices from 1 to 20.
fn extreme_canoe(edit dice: random.Rng) -> Canoe {
  var stops = copy plan.all_stops, goods = copy Good.all
  dice.shuffle(edit stops)
  stops.truncate(leaning_to_ends(edit dice, 1, 10))
  var canoe = Canoe { stops, marks_down: dice.below(2) > 0 }

  // Whichever good is loaded first may take the whole hold.
  dice.shuffle(edit goods)
  for good in goods {
    canoe.set_order(good, Order {
      cargo: leaning_to_ends(edit dice, 0, 16),
      offers: Flat(Offers {
        buys: dice.below(4) > 0,
        buy_price: leaning_to_ends(edit dice, 1, 20),
        up_to: leaning_to_ends(edit dice, 0, 16),
        sells: dice.below(4) > 0,
        sell_price: leaning_to_ends(edit dice, 1, 20),
      }),
    })
  }

  canoe
}

// She waits at the market on every round, which is where canoes deal with each other at dawn.
fn relay_canoe(edit dice: random.Rng) -> Canoe {
  var canoe = busy_canoe(edit dice)
  if not canoe.stops.has(:market) { canoe.toggle_stop(:market) }
  canoe
}

// She's a relay with other offers to canoes for most goods, a few of which are switched off again.
fn dealer_canoe(edit dice: random.Rng) -> Canoe {
  var canoe = relay_canoe(edit dice)
  for good in Good.all {
    if dice.below(5) == 0 { continue }
    to_canoes = CanoeOffers {
      is_on: dice.below(5) > 0,
      offers: Flat(Offers {
        buys: dice.below(4) > 0,
        buy_price: leaning_to_ends(edit dice, 1, 20),
        up_to: leaning_to_ends(edit dice, 0, 16),
        sells: dice.below(4) > 0,
        sell_price: leaning_to_ends(edit dice, 1, 20),
      }),
      keeps: if dice.below(8) == 0 { 16 } else { dice.below(6) },
    }

    canoe.set_order(good, Order { ..canoe.order(good), to_canoes })
  }

  canoe
}

// She's a dealer who may turn down old fish.
fn choosy_canoe(edit dice: random.Rng) -> Canoe {
  canoe = dealer_canoe(edit dice)
  Canoe { ..canoe, oldest_fish: OldestFish.all[dice.below(OldestFish.all.size)] }
}

pub type Kind = busy | extreme | relay | dealer | choosy

pub fn sample_plan(kind: Kind, seed: Int, season: Season) -> Plan {
  var dice = random.new(u64(seed))
  canoes = Paddler.all.map(_ => match kind {
    :busy => busy_canoe(edit dice)
    :extreme => extreme_canoe(edit dice)
    :relay => relay_canoe(edit dice)
    :dealer => dealer_canoe(edit dice)
    :choosy => choosy_canoe(edit dice)
  })

  in_season(plan_with(canoes), season)
}

// An audit says nothing about what never happens in the months that it's given.
test "the sample months reach the corners of the game" {
  var months = List<Month>()
  for seed in 0..seeds {
    for season in Season.all {
      for kind in Kind.all { months.push(Month(sample_plan(kind, seed, season))) }
    }
  }

  canoes = months.flat_map(month => Paddler.all.map(it => month.plan.canoe(it)))
  for count in 0..=10 { expect canoes.any(canoe => canoe.stops.size == count) }

  deals = months.flat_map(month => month.deals)
  for good in Good.all {
    expect canoes.any(canoe => canoe.order(good).cargo == 16)
    for price in [1, 2, 19, 20] {
      expect deals.any(deal => deal.good == good and deal.price == price)
    }
  }

  afloat = deals.filter(deal => deal.seller is :canoe(_) and deal.buyer is :canoe(_))
  for day in 0..30 { expect afloat.any(deal => deal.hour == day * 12) }

  full_fleets = months.filter(month => month.plan.crew().size == 5).flat_map(month => month.deals)
  for seller in Paddler.all {
    for buyer in Paddler.all.filter(it => it != seller) {
      expect full_fleets.any(
        it => (it.seller, it.buyer) == (Party.canoe(seller), Party.canoe(buyer))
      )
    }
  }

  for cause in Cause.all {
    expect months.any(it => it.shortages.any(one => one.cause == cause))
  }

  refusals =
    months.flat_map(month => month.meetings.flat_map(it => it.misses.map(miss => miss.why)))
  for refusal in Refusal.all { expect refusals.has(refusal) }

  for outcome in Outcome.all {
    expect months.any(it => it.journeys.any(one => one.outcome == outcome))
  }
}
