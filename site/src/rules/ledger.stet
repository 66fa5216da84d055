// A month's records, added up as far as some hour.
import ./calendar { Day, Hour, day_of }
import ./goods { Good }
import ./month { Month }
import ./plan { Paddler, Stop }
import ./reasons { Cause, Outcome }
import ./records { Deal, Journey, Party, Shortage, Spoilage }
import ./town { Home }

// What one household has lacked of one good, and the cause of most of it.
pub data Want { home: Home, good: Good, count: Int, nights: Int, cause: Cause }

// The journeys that one canoe has made to one stop, and why the wasted ones usually were.
pub data Errand {
  paddler: Paddler,
  to: Stop,
  made: Int,
  wasted: Int,
  hours_lost: Int,
  why: Outcome,
}

// The fish that one household or trader has thrown out.
pub data Loss { party: Party, count: Int }

pub data Purse { party: Party, opening: Int, took: Int, paid: Int, coins: Int }

pub fn Purse.gain(self) -> Int { @coins - @opening }

pub data Ledger {
  nights: Day,
  needed: Int,
  shortages: List<Shortage>,
  spoilage: List<Spoilage>,
  journeys: List<Journey>,
  deals: List<Deal>,
  // The households', and then those of the traders who went out.
  purses: List<Purse>,
}

pub fn Ledger.new(month: Month, hour: Hour) -> Ledger {
  nights = day_of(hour)
  households = Home.all.map(home => home.during(month.plan.season))
  deals = month.deals.filter(deal => deal.hour < hour)
  parties = Home.all.map(home => Party.home(home)) + month.plan.crew().map(it => Party.canoe(it))
  Ledger {
    nights,
    needed: nights * households.sum(it => Good.all.sum(good => it.nightly_use(good))),
    shortages: month.shortages.filter(it => it.day < nights),
    spoilage: month.spoilage.filter(it => it.day < nights),
    journeys: month.journeys.filter(journey => journey.ended <= hour),
    purses: parties.map(party => Purse {
      party,
      opening: month.trader(party, 0).coins,
      took: deals.filter(deal => deal.seller == party).sum(deal => deal.total()),
      paid: deals.filter(deal => deal.buyer == party).sum(deal => deal.total()),
      coins: month.trader(party, hour).coins,
    }),
    deals,
  }
}

pub fn Ledger.lacked(self) -> Int { @shortages.sum(shortage => shortage.count) }

pub fn Ledger.house_purses(self) -> List<Purse> { @purses.filter(it => it.party is :home(_)) }

pub fn Ledger.trader_purses(self) -> List<Purse> { @purses.filter(it => it.party is :canoe(_)) }

pub fn Ledger.spoiled(self) -> Int { @spoilage.sum(it => it.count) }

pub fn Ledger.wasted(self) -> Int { @journeys.count(journey => journey.is_wasted()) }

// Both percentages round against the player, so that 100% and 0% are never flattery.
pub fn Ledger.percent_met(self) -> Int? {
  if @needed == 0 { none } else { (@needed - @lacked()) * 100 / @needed }
}

pub fn Ledger.percent_wasted(self) -> Int? {
  if @journeys.is_empty() { none } else { (@wasted() * 100).ceil_div(@journeys.size) }
}

// The worst comes first.
pub fn Ledger.wants(self) -> List<Want> {
  var wants = List<Want>()
  for home in Home.all {
    for good in Good.all {
      nights = @shortages.filter(it => it.home == home and it.good == good)
      cause = commonest(nights.map(it => it.cause)) else continue
      wants.push(Want { home, good, count: nights.sum(it => it.count), nights: nights.size, cause })
    }
  }

  wants.sorted_by(want => -want.count)
}

// Only the errands that have wasted something, with the worst first.
pub fn Ledger.errands(self) -> List<Errand> {
  var errands = List<Errand>()
  for paddler in Paddler.all {
    for to in plan.all_stops {
      made = @journeys.filter(it => it.paddler == paddler and it.to == to)
      wasted = made.filter(journey => journey.is_wasted())
      why = commonest(wasted.map(journey => journey.outcome)) else continue
      hours_lost = wasted.sum(journey => journey.ended - journey.began)
      errands.push(Errand { paddler, to, made: made.size, wasted: wasted.size, hours_lost, why })
    }
  }

  errands.sorted_by(errand => -errand.hours_lost)
}

pub fn Ledger.losses(self) -> List<Loss> {
  records.all_parties.filter_map(party => {
    count = @spoilage.filter(it => it.party == party).sum(it => it.count)
    if count > 0 { Loss { party, count } } else { none }
  })
}

// A tie goes to the one that came first.
pub fn commonest<T: Equal + Copy>(values: [T]) -> T? {
  values.min_by(value => -values.count(other => other == value))
}

expect commonest([3, 1, 2, 2, 1]) == 1
