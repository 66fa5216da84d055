// The steps by which month.stet's claims are proved.
part of month

spec fn has_eaten(party: Party, season: Season, before: Trader, after: Trader) -> Bool {
  (after.coins, after.capacity) == (before.coins, before.capacity) and every good: Good {
    has_lost_oldest(before, after, good, eats(party, good, season))
  }
}

spec fn has_thrown_out(today: Int, before: Trader, after: Trader) -> Bool {
  too_old = before.made_by(:fish, today - fish_life)
  (after.coins, after.capacity) == (before.coins, before.capacity) and every good: Good {
    has_lost_oldest(before, after, good, if good == :fish { too_old } else { 0 })
  }
}

spec fn has_made(party: Party, season: Season, today: Day, before: Trader, after: Trader) -> Bool {
  made = after.items.size - before.items.size
  if party is :home(home) and home.makes is some(good) {
    (after.coins, after.capacity) == (before.coins, before.capacity)
      and 0 <= made <= makes(party, good, season)
      and has_gained(before, after, good, today, made)
  } else {
    after == before
  }
}

// Supper, spoiling and the morning's work add up to a fair night.
proof fn night_adds_up(
  party: Party,
  good: Good,
  season: Season,
  day: Day,
  dusk: Trader,
  fed: Trader,
  swept: Trader,
  dawn: Trader,
) {
  require day < days_a_month
  require has_eaten(party, season, dusk, fed), has_thrown_out(day + 1, fed, swept)
  require dawn == swept or has_made(party, season, day + 1, swept, dawn)
  claim promises.is_fair_night_for(party, good, season, day, dusk, dawn)

  too_old = if good == :fish { dusk.made_by(:fish, day + 1 - fish_life) } else { 0 }
  gone = max(eats(party, good, season), too_old)
  prove every date: Day {
    swept.made_by(good, date) == max(0, dusk.made_by(good, date) - gone)
  }
}

// These traders have made their calls, and every deal so far was between two who met.
spec fn have_called(
  trading: Trading,
  plan: Plan,
  timetables: [List<Step>],
  hour: Hour,
  paddlers: [Paddler],
) -> Bool {
  (every deal in trading.deals { can_meet(plan, timetables, hour, deal.seller, deal.buyer) })
    and every paddler in paddlers {
      every home: Home {
        is_seen_to(trading, plan, timetables, hour, paddler, :home(home))
      }
    }
}

// The first `done` of the crew have dealt with everyone who comes after them.
spec fn have_met(
  trading: Trading,
  plan: Plan,
  timetables: [List<Step>],
  hour: Hour,
  crew: [Paddler],
  done: Int,
) -> Bool {
  every i, one in crew {
    every j in i + 1..crew.size {
      i >= done or is_seen_to(trading, plan, timetables, hour, one, :canoe(crew[j]))
    }
  }
}

// If these two meet, they've made every deal that they can.
spec fn is_seen_to(
  trading: Trading,
  plan: Plan,
  timetables: [List<Step>],
  hour: Hour,
  one: Paddler,
  other: Party,
) -> Bool {
  if can_meet(plan, timetables, hour, :canoe(one), other) {
    trading.session().has_settled(plan, hour, :canoe(one), other)
  } else {
    true
  }
}

proof fn settling_is_mutual(session: Session, plan: Plan, hour: Hour) {
  claim every one: Party {
    every other: Party {
      session.has_settled(plan, hour, one, other) == session.has_settled(plan, hour, other, one)
    }
  }
}

// Every house that has been offered fish today is noted with today's date. That covers the hours
// before `now`, and in that hour the calls of the traders who have had their turn.
spec fn knows_todays_offers(
  last_offers: LastOffers,
  plan: Plan,
  timetables: [List<Step>],
  now: Hour,
  have_had_turn: [Paddler],
) -> Bool {
  every home: Home {
    last_offers.fish_offered_on(home) == day_of(now) or every hour: Hour {
      every paddler: Paddler {
        is_past = hour < now or (hour == now and have_had_turn.has(paddler))
        day_of(hour) != day_of(now)
          or not is_past
          or not offers_fish(plan, timetables, hour, paddler, home)
      }
    }
  }
}
