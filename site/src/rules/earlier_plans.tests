// Plans that were saved or shared before there were offers to canoes have to open, and play as they
// did. The formats and the fingerprints here are that version's, so don't bring them up to date.
import codec
import sha256
import ./link
import ./month { Month }
import ./plan { Canoe, Order, Plan }
import ./samples { Kind, sample_plan }
import ./saved { Saved, read_saved }
import ./season { Season }

fn order_text(it: Order) -> Text {
  buying = "\"buys\":{it.buys},\"buy_price\":{it.buy_price},\"up_to\":{it.up_to}"
  "\{\"cargo\":{it.cargo},{buying},\"sells\":{it.sells},\"sell_price\":{it.sell_price}}"
}

fn canoe_text(canoe: Canoe) -> Text {
  stops = canoe.stops.map(stop => match stop {
    :home(home) => "\{\"home\":\"{home.name}\"}"
    :market => "\"market\""
  })

  orders = canoe.orders.map(order_text).join(",")
  "\{\"stops\":[{stops.join(",")}],\"orders\":[{orders}],\"marks_down\":{canoe.marks_down}}"
}

fn plan_text(plan: Plan) -> Text {
  "\{\"season\":\"{plan.season.name}\",\"canoes\":[{plan.canoes.map(canoe_text).join(",")}]}"
}

pub fn saved_earlier(plans: [Plan]) -> Text {
  "\{\"season\":\"{plans[0].season.name}\",\"plans\":[{plans.map(plan_text).join(",")}]}"
}

fn story(month: Month) -> Text {
  deals = month.deals.map(it => {
    "{it.hour} {it.seller.seat()} {it.buyer.seat()} {it.good.name} {it.age} {it.price} {it.count}"
  })

  shortages =
    month.shortages.map(it => "{it.day} {it.home.name} {it.good.name} {it.count} {it.cause.label}")
  spoilage = month.spoilage.map(it => "{it.day} {it.party.seat()} {it.count}")
  journeys = month.journeys.map(it => "{it.paddler.name} {it.began} {it.ended} {it.outcome.label}")
  (deals + shortages + spoilage + journeys).join("\n")
}

test "earlier plans open from storage and from links, and leave the very same records" {
  (season, fingerprint) = each(
    (Season.calm, "49f6733c4b5369b2"),
    (Season.hyacinth, "db6fca06ebc275c6"),
    (Season.harmattan, "cf775ce5c35af39a"),
  )

  var stories = ""
  for kind in [Kind.busy, Kind.extreme, Kind.relay] {
    for seed in 0..10 {
      sample = sample_plan(kind, seed, season)
      opened = link.read_plan("plan={codec.base64_url(plan_text(sample))}") else panic("it's lost")
      expect read_saved(saved_earlier([sample])) == Saved { season, plans: [opened] }
      stories.add(story(Month(opened)))
    }
  }

  expect codec.hex(sha256.sha256(stories)[..8]) == fingerprint
}
