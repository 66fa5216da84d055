// How month.stet's claims about what must never happen follow from its fair deals and nights.
part of month

// Nothing in the stock is dated after today, and no fish in it is too old.
spec fn is_fresh(trader: Trader, today: Day) -> Bool {
  trader.made_by(:fish, today - fish_life) == 0 and every good: Good {
    trader.made_by(good, today) == trader.made_by(good, days_a_month)
  }
}

spec fn is_all_fresh(market: Market, today: Day) -> Bool {
  is_seated(market) and every party: Party { is_fresh(market.traders[party.seat()], today) }
}

spec fn is_fresh_deal(deal: Deal) -> Bool {
  deal.age >= 0 and (deal.good != :fish or deal.age < fish_life)
}

proof fn made_by_grows(trader: Trader, good: Good, day: Int, later: Int) {
  claim if day <= later {
    0 <= trader.made_by(good, day) <= trader.made_by(good, later)
  }

  claim if day < 0 { trader.made_by(good, day) == 0 }
}

proof fn items_are_fresh(trader: Trader, today: Day) {
  require is_fresh(trader, today)
  claim every item in trader.items { item.made_on <= today and not item.is_spoiled(today) }
}

proof fn deal_stays_fresh(deal: Deal, before: Market, after: Market) {
  spec today = day_of(deal.hour)

  require promises.is_carried_out(deal, before, after), is_all_fresh(before, today)

  claim is_fresh_deal(deal) and is_all_fresh(after, today)

  seller = before.traders[deal.seller.seat()]
  date = today - deal.age
  made_by_grows(seller, deal.good, today, date - 1)
}

proof fn session_stays_fresh(plan: Plan, hour: Hour, session: Session, done: Int) {
  require 0 <= done <= session.deals.size, session.markets.size == session.deals.size + 1
  require session.is_fair(plan, hour, session.markets[0], session.markets[session.deals.size])
  require is_all_fresh(session.markets[0], day_of(hour))
  claim is_all_fresh(session.markets[done], day_of(hour))
  claim every i in 0..done { is_fresh_deal(session.deals[i]) }

  if done > 0 {
    session_stays_fresh(plan, hour, session, done - 1)
    deal_stays_fresh(session.deals[done - 1], session.markets[done - 1], session.markets[done])
  }
}

proof fn night_stays_fresh(party: Party, season: Season, day: Day, dusk: Trader, dawn: Trader) {
  require day < days_a_month, is_fresh(dusk, day)
  require every good: Good {
    promises.is_fair_night_for(party, good, season, day, dusk, dawn)
  }

  claim is_fresh(dawn, day + 1)

  prove every good: Good {
    dusk.made_by(good, day + 1) == dusk.made_by(good, days_a_month)
  }
}

proof fn hour_is_fresh(month: Month, hour: Hour) {
  claim is_all_fresh(month.markets[hour], day_of(hour))

  if hour > 0 {
    hour_is_fresh(month, hour - 1)
    session = month.sessions[hour - 1]
    prove is_fair_hour(month.plan, hour - 1, month.markets[hour - 1], session, month.markets[hour])
    session_stays_fresh(month.plan, hour - 1, session, session.deals.size)
    (dusk, dawn) = (session.markets[session.deals.size], month.markets[hour])
    if hour % 12 == 0 {
      prove is_fair_night(month.plan.season, day_of(hour - 1), dusk, dawn)
      prove every party: Party { is_fresh(dawn.traders[party.seat()], day_of(hour)) } by {
        night_stays_fresh(
          party,
          month.plan.season,
          day_of(hour - 1),
          dusk.traders[party.seat()],
          dawn.traders[party.seat()],
        )
      }
    }
  }
}

spec fn is_sound(plan: Plan, deal: Deal) -> Bool {
  is_fresh_deal(deal)
    and promises.sells(plan, deal.seller, deal.buyer, deal.good)
    and promises.buys(plan, deal.seller, deal.buyer, deal.good)
    and promises.takes_age(plan, deal.buyer, deal.good, deal.age)
    and promises.least(plan, deal.seller, deal.buyer, deal.good, deal.age) <= deal.price
    and deal.price <= promises.most(plan, deal.seller, deal.buyer, deal.good, deal.age, 0)
}

proof fn hour_is_sound(month: Month, hour: Hour) {
  require hour < hours_a_month
  claim every deal in month.sessions[hour].deals { is_sound(month.plan, deal) }

  session = month.sessions[hour]
  prove is_fair_hour(month.plan, hour, month.markets[hour], session, month.markets[hour + 1])
  hour_is_fresh(month, hour)
  session_stays_fresh(month.plan, hour, session, session.deals.size)
}

proof fn deal_is_sound(month: Month, deal: Deal) {
  require month.deals.has(deal)
  claim is_sound(month.plan, deal)

  prove every hour, session in month.sessions {
    every it in session.deals { is_sound(month.plan, it) }
  } by {
    hour_is_sound(month, hour)
  }
}

proof fn deal_is_in_its_hour(month: Month, deal: Deal) {
  require month.deals.has(deal)
  claim deal.hour < hours_a_month and month.sessions[deal.hour].deals.has(deal)
}

proof fn seller_is_left_with_the_rest(deal: Deal, before: Market, after: Market) {
  spec seat = deal.seller.seat()

  require promises.is_carried_out(deal, before, after)

  claim after.traders[seat].count(deal.good) == before.traders[seat].count(deal.good) - deal.count

  prove before.traders[seat].count(deal.good)
    == before.traders[seat].made_by(deal.good, days_a_month)
}

spec fn in_town(market: Market, good: Good, day: Day) -> Int {
  market.traders.sum(trader => trader.made_by(good, day))
}

proof fn deal_keeps_dates(deal: Deal, before: Market, after: Market, good: Good, day: Day) {
  require promises.is_carried_out(deal, before, after)
  claim in_town(after, good, day) == in_town(before, good, day)
}

proof fn session_keeps_dates(
  plan: Plan,
  hour: Hour,
  session: Session,
  done: Int,
  good: Good,
  day: Day,
) {
  require 0 <= done <= session.deals.size, session.markets.size == session.deals.size + 1
  require session.is_fair(plan, hour, session.markets[0], session.markets[session.deals.size])
  claim in_town(session.markets[done], good, day) == in_town(session.markets[0], good, day)

  if done > 0 {
    session_keeps_dates(plan, hour, session, done - 1, good, day)
    deal_keeps_dates(
      session.deals[done - 1],
      session.markets[done - 1],
      session.markets[done],
      good,
      day,
    )
  }
}

proof fn night_adds_nothing_old(
  season: Season,
  day: Day,
  dusk: Market,
  dawn: Market,
  good: Good,
  date: Day,
) {
  require is_fair_night(season, day, dusk, dawn), date <= day
  claim in_town(dawn, good, date) <= in_town(dusk, good, date)

  prove every seat in 0..14 {
    dawn.traders[seat].made_by(good, date) <= dusk.traders[seat].made_by(good, date)
  } by {
    prove all_parties[seat].seat() == seat
  }
}
