// A whole month, played out from a plan. There's no chance in it, so the page works it out once
// for each plan, and can then show any hour of it.
import ./calendar { Day, Hour, day_of, days_a_month, hours_a_day, hours_a_month }
import ./dealing { Trading }
import ./goods { Good, Item }
import ./market { Market }
import ./plan { Paddler, Plan }
import ./records { Deal, Journey, Outcome, Party, Shortage, Spoilage, all_parties }
import ./season { Season }
import ./timetable { Step, do_meet, timetable }
import ./town { Home }
import ./trade { Trader }

pub type Month {
  pub readonly plan: Plan,
  pub readonly coins: Int,
  // The market as each hour begins, and last of all as the month ends.
  pub readonly markets: List<Market>,
  pub readonly timetables: List<List<Step>>,
  pub readonly deals: List<Deal>,
  pub readonly shortages: List<Shortage>,
  pub readonly spoilage: List<Spoilage>,
  pub readonly journeys: List<Journey>,
}
  // At every hour of every month, the town has exactly the coins that it began with.
  claim every market in @markets { market.traders.sum(trader => trader.coins) == @coins }

pub fn Month.trader(self, party: Party, hour: Hour) -> read Trader {
  @markets[hour].traders[party.seat()]
}

pub fn Month.new(take plan: Plan) -> Month {
  claim result.markets.size == hours_a_month + 1

  lake = plan.season.lake()
  timetables = plan.canoes.map(canoe => timetable(lake, canoe.stops))
  var trading = Trading(Market(plan.opening()))
  coins = trading.market.coins

  var markets: List<Market> = [trading.market], outcomes = List<List<Outcome>>()
  var shortages = List<Shortage>(), spoilage = List<Spoilage>()
  for hour in 0..hours_a_month {
    outcomes.push(pass_hour(edit trading, plan, timetables, hour))
    if (hour + 1) % hours_a_day == 0 {
      day = day_of(hour)
      lacked = have_supper(edit trading, plan.season, day)
      spoilage.append(throw_out_spoiled(edit trading.market, day))
      if day + 1 < days_a_month {
        make_goods(edit trading.market, plan.season, day + 1, lacked)
      }

      shortages.append(lacked)
    }

    markets.push(trading.market)
  }

  journeys = plan.crew().flat_map(it => journeys_of(it, timetables[Int(it)], outcomes))
  Month { plan, coins, markets, timetables, deals: trading.deals, shortages, spoilage, journeys }
}

// Calls come first, and then meetings. The result says how the hour went for each canoe.
fn pass_hour(
  edit trading: Trading,
  plan: Plan,
  timetables: [List<Step>],
  hour: Hour,
) -> List<Outcome> {
  claim trading.market.coins == old trading.market.coins

  crew = plan.crew()
  var outcomes = List.filled(Paddler.all.size, Outcome.met_nobody)
  for paddler in crew {
    step = timetables[Int(paddler)][hour]
    if step.is_call() and step.bound_for is :home(home) {
      outcomes[Int(paddler)] = trading.call(plan, paddler, home, hour)
    }
  }

  for i, one in crew {
    for other in crew[i + 1..] {
      if not do_meet(timetables[Int(one)][hour], timetables[Int(other)][hour], hour) { continue }
      outcome = trading.meet(plan, one, other, hour)
      for paddler in [one, other] {
        outcomes[Int(paddler)] = outcomes[Int(paddler)].or_better(outcome)
      }
    }
  }

  outcomes
}

fn have_supper(edit trading: Trading, season: Season, day: Day) -> List<Shortage> {
  claim trading.market.coins == old trading.market.coins

  var shortages = List<Shortage>()
  for home in Home.all {
    for good in Good.all {
      wanted = home.during(season).nightly_use(good)
      count = trading.market.use_up(Party.home(home).seat(), good, wanted)
      if count == 0 { continue }
      shortages.push(Shortage { day, home, good, count, cause: trading.cause(home, good) })
    }
  }

  shortages
}

// Fish that won't last until the morning is counted against the day that's ending.
fn throw_out_spoiled(edit market: Market, day: Day) -> List<Spoilage> {
  claim market.coins == old market.coins

  var spoilage = List<Spoilage>()
  for party in all_parties {
    count = market.throw_out_spoiled(party.seat(), day + 1)
    if count > 0 { spoilage.push(Spoilage { day, party, count }) }
  }

  spoilage
}

fn make_goods(edit market: Market, season: Season, day: Day, last_night: [Shortage]) {
  claim market.coins == old market.coins

  for home in Home.all {
    good = home.makes else continue
    seat = Party.home(home).seat()
    household = home.during(season)
    output = household.output(goods_lacked: last_night.count(shortage => shortage.home == home))
    room = household.room_for(good) - market.traders[seat].count(good)
    market.store(seat, Item { good, made_on: day }, min(output, room))
  }
}

// A journey that the month's end cuts short is left out, since it might still have paid.
fn journeys_of(paddler: Paddler, steps: [Step], outcomes: [List<Outcome>]) -> List<Journey> {
  var journeys = List<Journey>(), under_way: Journey? = none
  for hour, step in steps {
    if under_way is none and not step.is_call() {
      under_way = Journey {
        paddler,
        to: step.bound_for,
        began: hour,
        ended: hour,
        outcome: :met_nobody,
      }
    }

    if edit under_way is some(journey) {
      journey.outcome = journey.outcome.or_better(outcomes[hour][Int(paddler)])
      journey.ended = hour + 1
    }

    if step.ends_call(hour) and under_way.take() is some(journey) { journeys.push(journey) }
  }

  journeys
}
