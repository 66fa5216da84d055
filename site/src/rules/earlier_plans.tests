// Plans that were saved or shared by earlier versions have to open, and play as they did. The
// formats and the fingerprints here are those versions', so don't bring them up to date.
import codec
import json
import sha256
import ./goals
import ./ledger { Ledger }
import ./link
import ./month { Month }
import ./plan { Canoe, CanoeOffers, Offers, Order, Plan }
import ./reading { Reading, read_saved }
import ./reasons { Cause }
import ./samples { Kind, sample_plan }
import ./saved { Saved }
import ./season { Season }

// The earlier versions, each named for what came after it. A version's fingerprints cover its kinds
// of sample plan, and its meetings and goals' figures if it says so.
pub table Version      | kinds: List<Kind>         | has_meetings: Bool | has_figures: Bool {
  before_canoe_offers  | [:busy, :extreme, :relay] | false              | false
  before_oldest_fish   | [:relay, :dealer]         | true               | false
  before_spoiled_blame | [:choosy]                 | true               | true
}

fn offers_text(it: Offers) -> Text {
  buying = "\"buys\":{it.buys},\"buy_price\":{it.buy_price},\"up_to\":{it.up_to}"
  "{buying},\"sells\":{it.sells},\"sell_price\":{it.sell_price}"
}

fn to_canoes_text(it: CanoeOffers) -> Text {
  "\{\"is_on\":{it.is_on},{offers_text(it.offers.value)},\"keeps\":{it.keeps}}"
}

fn order_text(it: Order) -> Text {
  others = if it.to_canoes is some(found) { ",\"to_canoes\":{to_canoes_text(found)}" } else { "" }
  "\{\"cargo\":{it.cargo},{offers_text(it.offers.value)}{others}}"
}

fn canoe_text(canoe: Canoe, version: Version) -> Text {
  stops = canoe.stops.map(stop => match stop {
    :home(home) => "\{\"home\":\"{home.name}\"}"
    :market => "\"market\""
  })

  orders = canoe.orders.map(order_text).join(",")
  age = if version == :before_spoiled_blame {
    ",\"oldest_fish\":\"{canoe.oldest_fish.name}\""
  } else {
    ""
  }

  "\{\"stops\":[{stops.join(",")}],\"orders\":[{orders}],\"marks_down\":{canoe.marks_down}{age}}"
}

fn plan_text(plan: Plan, version: Version) -> Text {
  canoes = plan.canoes.map(canoe => canoe_text(canoe, version))
  "\{\"season\":\"{plan.season.name}\",\"canoes\":[{canoes.join(",")}]}"
}

pub fn saved_earlier(plan: Plan, version: Version) -> Text {
  "\{\"season\":\"{plan.season.name}\",\"plans\":[{plan_text(plan, version)}]}"
}

pub fn shared_earlier(plan: Plan, version: Version) -> Text {
  "plan={codec.base64_url(plan_text(plan, version))}"
}

fn story_of_records(month: Month) -> Text {
  deals = month.deals.map(it => {
    "{it.hour} {it.seller.seat()} {it.buyer.seat()} {it.good.name} {it.age} {it.price} {it.count}"
  })

  // Those versions put spoiled fish down to the calls, which is all that may differ.
  shortages = month.shortages.map(it => {
    cause = if it.cause == :spoiled { Cause.long_wait } else { it.cause }
    "{it.day} {it.home.name} {it.good.name} {it.count} {cause.label}"
  })

  spoilage = month.spoilage.map(it => "{it.day} {it.party.seat()} {it.count}")
  journeys = month.journeys.map(it => "{it.paddler.name} {it.began} {it.ended} {it.outcome.label}")
  (deals + shortages + spoilage + journeys).join("\n")
}

fn story_of_meetings(month: Month) -> Text {
  lines = month.meetings.map(it => {
    misses = it.misses.map(miss => "{miss.seller.name} {miss.good.name} {miss.why.label}")
    "{it.hour} {it.one.name} {it.other.name} {it.has_deal} {misses.join(",")}"
  })

  lines.join("\n")
}

fn story_of_figures(month: Month) -> Text {
  goals.scores(Ledger(month, 360), month.plan.season).map(it => "{it.figure else -1}").join(" ")
}

const fingerprints: List<(Version, Season, Text)> = [
  (:before_canoe_offers, :calm, "49f6733c4b5369b2"),
  (:before_canoe_offers, :hyacinth, "db6fca06ebc275c6"),
  (:before_canoe_offers, :harmattan, "cf775ce5c35af39a"),
  (:before_oldest_fish, :calm, "53063f950b58918b"),
  (:before_oldest_fish, :hyacinth, "911ac22718373fc0"),
  (:before_oldest_fish, :harmattan, "28ae8cb7af3dafd9"),
  (:before_oldest_fish, :low_water, "d47aba93ac951b44"),
  (:before_spoiled_blame, :calm, "4b47b9e42cdf0547"),
  (:before_spoiled_blame, :hyacinth, "6b3e37c079934f7a"),
  (:before_spoiled_blame, :harmattan, "14ae6e3d2037f2c8"),
  (:before_spoiled_blame, :low_water, "d4d7d1d35d1ce317"),
]

test "each earlier version's plans open from storage and from links, and play as they did" {
  (version, season, fingerprint) = each(fingerprints)
  var stories = ""
  for kind in version.kinds {
    for seed in 0..10 {
      sample = sample_plan(kind, seed, season)
      opened = link.read_plan(shared_earlier(sample, version)) else panic("it's lost")
      expect read_saved(saved_earlier(sample, version))
        == Reading { saved: Saved { season, plans: [opened] } }
      month = Month(opened)
      stories.add(story_of_records(month))
      if version.has_meetings { stories.add(story_of_meetings(month)) }
      if version.has_figures { stories.add(story_of_figures(month)) }
    }
  }

  expect codec.hex(sha256.sha256(stories)[..8]) == fingerprint
}

test "a plan is still saved and shared in just the form that the last version wrote" {
  sample = sample_plan(each(Kind.all), each(0..4), each(Season.all))
  expect link.write(sample) == shared_earlier(sample, :before_spoiled_blame)
  expect json.encode(Saved { season: sample.season, plans: [sample] })
    == saved_earlier(sample, :before_spoiled_blame)
}
