// The words that a month's claims are written in. None of this runs. It's written from README.md's
// rules and the player's plan, and shares nothing with the code that deals but the town's figures.
import ./calendar { Day, days_a_month }
import ./goods { Good, fish_life }
import ./market { Market }
import ./records { Party }
import ./season { Season }
import ./trade { Trader }

// Everybody has a seat.
pub spec fn is_seated(market: Market) -> Bool { market.traders.size == 14 }

pub spec fn eats(party: Party, good: Good, season: Season) -> Int {
  if party is :home(home) { home.during(season).nightly_use(good) } else { 0 }
}

pub spec fn makes(party: Party, good: Good, season: Season) -> Int {
  if party is :home(home) and home.makes == good { home.during(season).output() } else { 0 }
}

// Overnight, a party's oldest goods go for supper, and so does any fish that's then too old. Only a
// maker gets new ones, which are dated the next day. Everything else keeps its date.
pub spec fn is_fair_night_for(
  party: Party,
  good: Good,
  season: Season,
  day: Day,
  dusk: Trader,
  dawn: Trader,
) -> Bool {
  too_old = if good == :fish { dusk.made_by(:fish, day + 1 - fish_life) } else { 0 }
  gone = max(eats(party, good, season), too_old)
  made = dawn.made_by(good, days_a_month) - max(0, dusk.made_by(good, days_a_month) - gone)
  (dawn.coins, dawn.capacity) == (dusk.coins, dusk.capacity)
    and 0 <= made <= makes(party, good, season)
    and every date: Day {
      kept = max(0, dusk.made_by(good, date) - gone)
      dawn.made_by(good, date) == kept + if date > day { made } else { 0 }
    }
}

pub spec fn is_fair_night(season: Season, day: Day, dusk: Market, dawn: Market) -> Bool {
  opaque

  is_seated(dusk) and is_seated(dawn) and every party: Party {
    every good: Good {
      seat = party.seat()
      is_fair_night_for(party, good, season, day, dusk.traders[seat], dawn.traders[seat])
    }
  }
}
