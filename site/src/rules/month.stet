// A whole month, played out from a plan. There's no chance in it, so the page works it out once
// for each plan, and can then show any hour of it.
import ./blame { LastOffers }
import ./calendar { Day, Hour, day_of, days_a_month, hours_a_day, hours_a_month }
import ./dealing { Trading }
import ./goods { Good, Item, fish_life }
import ./market { Market }
import ./plan { Offers, Order, Paddler, Plan }
import ./promises {
  Session, can_meet, eats, is_at_a_meeting, is_fair_hour, is_fair_night, is_fair_opening, is_seated,
  makes, follows_spoiling, offers_fish,
}
import ./reasons { Outcome }
import ./records { Deal, Journey, Lack, Meeting, Party, Shortage, Spoilage, all_parties }
import ./season { Season }
import ./timetable { Step, do_meet, timetable }
import ./town { Home }
import ./trade { Trader, has_gained, has_lost_oldest }

part proofs/month
part proofs/harm

pub type Month {
  pub readonly plan: Plan,
  pub readonly coins: Int,
  // The market as each hour begins, and last of all as the month ends.
  pub readonly markets: List<Market>,
  pub readonly timetables: List<List<Step>>,
  pub readonly deals: List<Deal>,
  pub readonly shortages: List<Shortage>,
  pub readonly spoilage: List<Spoilage>,
  pub readonly journeys: List<Journey>,
  pub readonly meetings: List<Meeting>,
  // Each hour's deals, with the market between one and the next.
  sessions: ProofOnly<List<Session>>,
}
  claim @markets.size == hours_a_month + 1 and @sessions.size == hours_a_month
  // At every hour of every month, the town has exactly the coins that it began with.
  claim every market in @markets { market.traders.sum(trader => trader.coins) == @coins }
  // It begins with the player's cargo and the households' stores, and nothing else.
  claim is_fair_opening(@plan, @markets[0])
  // From one hour to the next, nobody's coins or goods change but by the deals in the ledger and
  // the nights, and all of those keep the rules.
  claim @deals == @sessions.flat_map(session => session.deals)
  claim every hour, session in @sessions {
    is_fair_hour(@plan, hour, @markets[hour], session, @markets[hour + 1])
  }
  // Deals are made only where the timetables bring two parties together, and they don't pass over a
  // sale that's possible all hour.
  claim every hour, session in @sessions { session.follows_meetings(@plan, @timetables, hour) }
  // A call or a meeting leaves no sale unmade, and nothing is sold straight back.
  claim every hour, session in @sessions {
    session.finishes_business(@plan, hour) and session.is_one_way()
  }
  // Every deal between two canoes was made at one of the meetings that are recorded.
  claim every deal in @deals { is_at_a_meeting(@plan, deal, @meetings) }
  // Spoiled fish are blamed only at a house that has thrown some out since it was last offered any.
  claim every shortage in @shortages {
    shortage.cause != :spoiled or follows_spoiling(@plan, @timetables, @spoilage, shortage)
  }

pub fn Month.trader(self, party: Party, hour: Hour) -> read Trader {
  @markets[hour].traders[party.seat()]
}

pub fn Month.new(take plan: Plan) -> Month {
  claim result.plan == plan

  lake = plan.season.lake()
  timetables = plan.canoes.map(canoe => timetable(lake, canoe.stops))
  var trading = Trading(open_market(plan))
  coins = trading.market.coins

  var markets: List<Market> = [trading.market], outcomes = List<List<Outcome>>()
  var deals = List<Deal>(), shortages = List<Shortage>(), spoilage = List<Spoilage>()
  var meetings = List<Meeting>(), last_offers = LastOffers()
  spec var sessions = List<Session>()
  for hour in 0..hours_a_month {
    invariant markets.size == hour + 1 and sessions.size == hour
    invariant identical(markets[hour], trading.market) and is_seated(trading.market)
    invariant every deal in deals { is_at_a_meeting(plan, deal, meetings) }
    invariant knows_todays_offers(last_offers, plan, timetables, hour, [])
    invariant every shortage in shortages {
      shortage.cause != :spoiled or follows_spoiling(plan, timetables, spoilage, shortage)
    }

    outcomes.push(pass_hour(edit trading, edit meetings, edit last_offers, plan, timetables, hour))
    deals.extend(trading.deals)
    spec session = trading.session()
    spec sessions.push(session)
    if (hour + 1) % hours_a_day == 0 {
      (lacked, spoiled) = pass_night(edit trading.market, plan.season, day_of(hour))
      shortages.append(lacked.map(lack => last_offers.blame(lack, day_of(hour), spoilage)))
      spoilage.append(spoiled)
    }

    markets.push(trading.market)
  }

  journeys = plan.crew().flat_map(it => journeys_of(it, timetables[Int(it)], outcomes))
  Month {
    plan,
    coins,
    markets,
    timetables,
    deals,
    shortages,
    spoilage,
    journeys,
    meetings,
    sessions: proof_only(sessions),
  }
}

// Two canoes deal only in a good that one offers to sell and the other to buy.
pub proof fn offers_matched(month: Month, deal: Deal) {
  require month.deals.has(deal)
  claim if deal.seller is :canoe(seller) and deal.buyer is :canoe(buyer) {
    month.plan.offers_match(seller, buyer, deal.good)
  }

  deal_is_sound(month, deal)
}

// The next six are about what must never happen, and don't rely on promises.stet's words.

// No canoe trades a good that she wasn't told to, or at a worse price than the player set.
pub proof fn orders_are_obeyed(month: Month, deal: Deal, paddler: Paddler) {
  require month.deals.has(deal)

  spec canoe = month.plan.canoes[Int(paddler)]
  spec told = as_told(canoe.orders[Int(deal.good)], deal)
  claim if deal.buyer == :canoe(paddler) { told.buys and deal.price <= told.buy_price }
  claim if deal.seller == :canoe(paddler) {
    is_marked_down = canoe.marks_down and deal.good == :fish and deal.age > 0
    told.sells and (deal.price >= told.sell_price or is_marked_down)
  }

  deal_is_sound(month, deal)
}

// Between canoes, offers to canoes that are switched on take the place of the others.
spec fn as_told(order: Order, deal: Deal) -> Offers {
  if deal.seller is :home(_) or deal.buyer is :home(_) { return order.offers.value }
  others = order.to_canoes else return order.offers.value
  if others.is_on { others.offers.value } else { order.offers.value }
}

// No sale to another canoe leaves a trader with fewer of that good than she was told to keep.
pub proof fn what_is_kept_stays_aboard(month: Month, hour: Hour, at: Size, seller: Paddler) {
  require hour < hours_a_month, at < month.sessions[hour].deals.size

  spec deal = month.sessions[hour].deals[at]
  spec told = month.plan.canoes[Int(seller)].orders[Int(deal.good)].to_canoes
  claim if deal.seller == :canoe(seller)
      and deal.buyer is :canoe(_)
      and told is some(offers)
      and offers.is_on {
    month.sessions[hour].markets[at + 1].traders[deal.seller.seat()].count(deal.good)
      >= offers.keeps
  }

  session = month.sessions[hour]
  (before, after) = (session.markets[at], session.markets[at + 1])
  prove promises.is_fair_deal(month.plan, deal, before, after)
  seller_is_left_with_the_rest(deal, before, after)
}

// No trader buys a fish that's older than she was told to buy, from a house or from a canoe.
pub proof fn no_fish_is_bought_too_old(month: Month, deal: Deal, buyer: Paddler) {
  require month.deals.has(deal), deal.buyer == :canoe(buyer), deal.good == :fish
  claim match month.plan.canoes[Int(buyer)].oldest_fish {
    :any_age => true
    :two_days => deal.age <= 2
    :one_day => deal.age <= 1
    :fresh => deal.age == 0
  }

  deal_is_sound(month, deal)
}

// No canoe sells a good back to another in the hour that she bought it from her.
pub proof fn nothing_is_sold_straight_back(month: Month, sale: Deal, other: Deal) {
  require month.deals.has(sale), month.deals.has(other)
  require sale.seller is :canoe(_), sale.buyer is :canoe(_)
  claim (other.hour, other.good, other.seller, other.buyer)
    != (sale.hour, sale.good, sale.buyer, sale.seller)

  // Deals of the same hour are in the same session, in which each good goes one way.
  deal_is_in_its_hour(month, sale)
  deal_is_in_its_hour(month, other)
}

// No fish is kept or sold once it's four days old, and nothing is dated in the future.
pub proof fn nothing_is_rotten(month: Month, hour: Hour, party: Party) {
  claim every item in month.markets[hour].traders[party.seat()].items {
    age = hour / 12 - item.made_on
    age >= 0 and (item.good != :fish or age < 4)
  }

  claim every deal in month.deals { deal.age >= 0 and (deal.good != :fish or deal.age < 4) } by {
    deal_is_sound(month, deal)
  }

  hour_is_fresh(month, hour)
  items_are_fresh(month.markets[hour].traders[party.seat()], day_of(hour))
}

// By day, the town keeps just as many of each good and date, so no sale makes anything younger.
// Overnight, it gains nothing with a date that has passed.
pub proof fn no_date_changes(month: Month, hour: Hour, good: Good, day: Day) {
  require hour < hours_a_month

  spec before = month.markets[hour].traders.sum(trader => trader.made_by(good, day))
  spec after = month.markets[hour + 1].traders.sum(trader => trader.made_by(good, day))
  claim if hour % 12 != 11 { after == before }
  claim if day <= hour / 12 { after <= before }

  session = month.sessions[hour]
  session_keeps_dates(month.plan, hour, session, session.deals.size, good, day)
  if hour % 12 == 11 and day <= hour / 12 {
    night_adds_nothing_old(
      month.plan.season,
      day_of(hour),
      session.markets[session.deals.size],
      month.markets[hour + 1],
      good,
      day,
    )
  }
}

fn open_market(plan: Plan) -> Market {
  claim is_fair_opening(plan, result) and is_seated(result)

  Market(plan.opening())
}

// Calls come first, and then meetings. The result says how the hour went for each canoe.
fn pass_hour(
  edit trading: Trading,
  edit meetings: List<Meeting>,
  edit last_offers: LastOffers,
  plan: Plan,
  timetables: [List<Step>],
  hour: Hour,
) -> List<Outcome> {
  proved require is_seated(trading.market)
    and knows_todays_offers(last_offers, plan, timetables, hour, [])
  claim trading.market.coins == old trading.market.coins and is_seated(trading.market)
  claim trading.session().is_fair(plan, hour, old trading.market, trading.market)
  claim trading.session().follows_meetings(plan, timetables, hour)
  claim trading.session().finishes_business(plan, hour) and trading.session().is_one_way()
  claim every deal in trading.deals { is_at_a_meeting(plan, deal, meetings) }
  claim every meeting in old meetings { meetings.has(meeting) }
  claim knows_todays_offers(last_offers, plan, timetables, hour, plan.crew())

  trading.begin_hour()
  crew = plan.crew()
  var outcomes = List.filled(Paddler.all.size, Outcome.met_nobody)
  for i, paddler in crew {
    invariant have_called(trading, plan, timetables, hour, crew[..i])
    invariant knows_todays_offers(last_offers, plan, timetables, hour, crew[..i])
    invariant every deal in trading.deals { is_at_a_meeting(plan, deal, meetings) }

    step = timetables[Int(paddler)][hour]
    if step.is_call() and step.bound_for is :home(home) {
      call = trading.call(plan, paddler, home, hour)
      outcomes[Int(paddler)] = call.outcome()
      last_offers.note(call, home, day_of(hour))
    }
  }

  for i, one in crew {
    invariant have_called(trading, plan, timetables, hour, crew)
    invariant have_met(trading, plan, timetables, hour, crew, i)
    invariant every deal in trading.deals { is_at_a_meeting(plan, deal, meetings) }
    invariant every meeting in old meetings { meetings.has(meeting) }

    for j, other in crew[i + 1..] {
      invariant have_called(trading, plan, timetables, hour, crew)
      invariant have_met(trading, plan, timetables, hour, crew, i)
      invariant every deal in trading.deals { is_at_a_meeting(plan, deal, meetings) }
      invariant every meeting in old meetings { meetings.has(meeting) }
      invariant every m in i + 1..i + 1 + j {
        is_seen_to(trading, plan, timetables, hour, one, :canoe(crew[m]))
      }

      if not do_meet(timetables[Int(one)][hour], timetables[Int(other)][hour], hour) { continue }
      meeting = trading.meet(plan, one, other, hour)
      for paddler in [one, other] {
        outcomes[Int(paddler)] = outcomes[Int(paddler)].or_better(meeting.outcome())
      }

      meetings.push(meeting)
    }
  }

  proof settling_is_mutual(trading.session(), plan, hour)
  outcomes
}

fn pass_night(edit market: Market, season: Season, day: Day) -> (List<Lack>, List<Spoilage>) {
  proved require is_seated(market) and day < days_a_month
  claim market.coins == old market.coins
  claim is_fair_night(season, day, old market, market)

  spec dusk = market.traders
  lacked = have_supper(edit market, season)
  spec fed = market.traders
  spoiled = throw_out_spoiled(edit market, day)
  spec swept = market.traders
  if day + 1 < days_a_month { make_goods(edit market, season, day + 1, lacked) }
  spec dawn = market.traders
  prove every party: Party {
    every good: Good {
      promises.is_fair_night_for(party, good, season, day, dusk[party.seat()], dawn[party.seat()])
    }
  } by {
    seat = party.seat()
    night_adds_up(party, good, season, day, dusk[seat], fed[seat], swept[seat], dawn[seat])
  }

  (lacked, spoiled)
}

fn have_supper(edit market: Market, season: Season) -> List<Lack> {
  proved require is_seated(market)
  claim market.coins == old market.coins and is_seated(market)
  claim every party: Party {
    has_eaten(party, season, old market.traders[party.seat()], market.traders[party.seat()])
  }

  var lacked = List<Lack>()
  for home in Home.all { lacked.append(feed(edit market, home, season)) }

  lacked
}

fn feed(edit market: Market, home: Home, season: Season) -> List<Lack> {
  spec seat = Party.home(home).seat()
  proved require is_seated(market)
  claim market.coins == old market.coins and is_seated(market)
  claim has_eaten(:home(home), season, old market.traders[seat], market.traders[seat])
  claim every other, trader in market.traders {
    other == seat or trader == old market.traders[other]
  }

  var lacked = List<Lack>()
  for good in Good.all {
    wanted = home.during(season).nightly_use(good)
    count = market.use_up(Party.home(home).seat(), good, wanted)
    if count > 0 { lacked.push(Lack { home, good, count }) }
  }

  lacked
}

// Fish that won't last until the morning is counted against the day that's ending.
fn throw_out_spoiled(edit market: Market, day: Day) -> List<Spoilage> {
  proved require is_seated(market)
  claim market.coins == old market.coins and is_seated(market)
  claim every seat, trader in market.traders {
    has_thrown_out(day + 1, old market.traders[seat], trader)
  }

  var spoilage = List<Spoilage>()
  for party in all_parties {
    count = market.throw_out_spoiled(party.seat(), day + 1)
    if count > 0 { spoilage.push(Spoilage { day, party, count }) }
  }

  spoilage
}

fn make_goods(edit market: Market, season: Season, day: Day, last_night: [Lack]) {
  proved require is_seated(market)
  claim market.coins == old market.coins and is_seated(market)
  claim every party: Party {
    has_made(party, season, day, old market.traders[party.seat()], market.traders[party.seat()])
  }

  for home in Home.all {
    good = home.makes else continue
    seat = Party.home(home).seat()
    household = home.during(season)
    output = household.output(goods_lacked: last_night.count(lack => lack.home == home))
    room = household.room_for(good) - market.traders[seat].count(good)
    market.store(seat, Item { good, made_on: day }, min(output, room))
  }
}

// A journey that the month's end cuts short is left out, since it might still have paid.
fn journeys_of(paddler: Paddler, steps: [Step], outcomes: [List<Outcome>]) -> List<Journey> {
  var journeys = List<Journey>(), under_way: Journey? = none
  for hour, step in steps {
    if under_way is none and not step.is_call() {
      under_way = Journey {
        paddler,
        to: step.bound_for,
        began: hour,
        ended: hour,
        outcome: :met_nobody,
      }
    }

    if edit under_way is some(journey) {
      journey.outcome = journey.outcome.or_better(outcomes[hour][Int(paddler)])
      journey.ended = hour + 1
    }

    if step.ends_call(hour) and under_way.take() is some(journey) { journeys.push(journey) }
  }

  journeys
}
