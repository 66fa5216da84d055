// Plans that were saved or shared by earlier versions have to open, and play as they did. The
// formats and the fingerprints here are those versions', so don't bring them up to date.
import codec
import sha256
import ./goals
import ./ledger { Ledger }
import ./link
import ./month { Month }
import ./plan { Canoe, CanoeOffers, Order, Plan }
import ./records { Cause }
import ./samples { Kind, sample_plan }
import ./saved { Saved, read_saved }
import ./season { Season }

fn offers_text(it: CanoeOffers) -> Text {
  buying = "\"buys\":{it.buys},\"buy_price\":{it.buy_price},\"up_to\":{it.up_to}"
  selling = "\"sells\":{it.sells},\"sell_price\":{it.sell_price},\"keeps\":{it.keeps}"
  "\{\"is_on\":{it.is_on},{buying},{selling}}"
}

fn order_text(it: Order) -> Text {
  buying = "\"buys\":{it.buys},\"buy_price\":{it.buy_price},\"up_to\":{it.up_to}"
  others = if it.to_canoes is some(offers) { ",\"to_canoes\":{offers_text(offers)}" } else { "" }
  "\{\"cargo\":{it.cargo},{buying},\"sells\":{it.sells},\"sell_price\":{it.sell_price}{others}}"
}

fn canoe_text(canoe: Canoe) -> Text {
  stops = canoe.stops.map(stop => match stop {
    :home(home) => "\{\"home\":\"{home.name}\"}"
    :market => "\"market\""
  })

  orders = canoe.orders.map(order_text).join(",")
  "\{\"stops\":[{stops.join(",")}],\"orders\":[{orders}],\"marks_down\":{canoe.marks_down}}"
}

fn plan_text(plan: Plan) -> Text {
  "\{\"season\":\"{plan.season.name}\",\"canoes\":[{plan.canoes.map(canoe_text).join(",")}]}"
}

pub fn saved_earlier(plans: [Plan]) -> Text {
  "\{\"season\":\"{plans[0].season.name}\",\"plans\":[{plans.map(plan_text).join(",")}]}"
}

pub fn shared_earlier(plan: Plan) -> Text { "plan={codec.base64_url(plan_text(plan))}" }

fn story(month: Month) -> Text {
  deals = month.deals.map(it => {
    "{it.hour} {it.seller.seat()} {it.buyer.seat()} {it.good.name} {it.age} {it.price} {it.count}"
  })

  // Those versions put spoiled fish down to the calls, which is all that may differ.
  shortages = month.shortages.map(it => {
    cause = if it.cause == :spoiled { Cause.long_wait } else { it.cause }
    "{it.day} {it.home.name} {it.good.name} {it.count} {cause.label}"
  })

  spoilage = month.spoilage.map(it => "{it.day} {it.party.seat()} {it.count}")
  journeys = month.journeys.map(it => "{it.paddler.name} {it.began} {it.ended} {it.outcome.label}")
  (deals + shortages + spoilage + journeys).join("\n")
}

test "earlier plans open from storage and from links, and leave the very same records" {
  (season, fingerprint) = each(
    (Season.calm, "49f6733c4b5369b2"),
    (Season.hyacinth, "db6fca06ebc275c6"),
    (Season.harmattan, "cf775ce5c35af39a"),
  )

  var stories = ""
  for kind in [Kind.busy, Kind.extreme, Kind.relay] {
    for seed in 0..10 {
      sample = sample_plan(kind, seed, season)
      opened = link.read_plan(shared_earlier(sample)) else panic("it's lost")
      expect read_saved(saved_earlier([sample])) == Saved { season, plans: [opened] }
      stories.add(story(Month(opened)))
    }
  }

  expect codec.hex(sha256.sha256(stories)[..8]) == fingerprint
}

fn story_of_meetings(month: Month) -> Text {
  lines = month.meetings.map(it => {
    misses = it.misses.map(miss => "{miss.seller.name} {miss.good.name} {miss.why.label}")
    "{it.hour} {it.one.name} {it.other.name} {it.has_deal} {misses.join(",")}"
  })

  lines.join("\n")
}

test "so do plans from before old fish could be turned down, with or without offers to canoes" {
  (season, fingerprint) = each(
    (Season.calm, "53063f950b58918b"),
    (Season.hyacinth, "911ac22718373fc0"),
    (Season.harmattan, "28ae8cb7af3dafd9"),
    (Season.low_water, "d47aba93ac951b44"),
  )

  var stories = ""
  for kind in [Kind.relay, Kind.dealer] {
    for seed in 0..10 {
      sample = sample_plan(kind, seed, season)
      opened = link.read_plan(shared_earlier(sample)) else panic("it's lost")
      expect read_saved(saved_earlier([sample])) == Saved { season, plans: [opened] }
      month = Month(opened)
      stories.add(story(month) + story_of_meetings(month))
    }
  }

  expect codec.hex(sha256.sha256(stories)[..8]) == fingerprint
}

test "so do plans from before spoiled fish were blamed, with the same figures for their goals" {
  (season, fingerprint) = each(
    (Season.calm, "4b47b9e42cdf0547"),
    (Season.hyacinth, "6b3e37c079934f7a"),
    (Season.harmattan, "14ae6e3d2037f2c8"),
    (Season.low_water, "d4d7d1d35d1ce317"),
  )

  var stories = ""
  for seed in 0..10 {
    month = Month(sample_plan(:choosy, seed, season))
    figures = goals.scores(Ledger(month, 360), season).map(it => "{it.figure else -1}")
    stories.add(story(month) + story_of_meetings(month) + figures.join(" "))
  }

  expect codec.hex(sha256.sha256(stories)[..8]) == fingerprint
}
