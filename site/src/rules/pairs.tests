import ./records { Party }
import ./samples { Kind, sample_plan }
import ./season { Season }
import ./starter { starter_plan }
import ./test_plans { fish_for_canoes, flour_kept_back, flour_topped_up, with_every_switch_on }

// A line for each pair, followed by one for each of its rows.
fn lines(plan: Plan, hour: Hour = 360) -> List<Text> {
  pairs(Month(plan), hour).flat_map(pair => {
    rows = pair.exchanges.map(it => {
      sales = "{it.seller.label} > {it.buyer.label}, {it.good.name}"
      "{sales}: {it.items}, {it.coins}, {it.missed}, {it.why?.label else "no reason"}"
    })

    ["{pair.one.label} and {pair.other.label}: {pair.met}, {pair.dealt}"] + rows
  })
}

test "a seller who's down to what she keeps is said to be keeping it back" {
  var fleet = flour_kept_back([:market])
  expect lines(fleet)
    == ["Afi and Sika: 30, 1", "Afi > Sika, flour: 5, 25, 29, The seller was keeping it back"]
  fleet.canoes[0].orders[Int(Good.flour)].switch_other_offers(false)
  expect lines(fleet)
    == ["Afi and Sika: 30, 0", "Afi > Sika, flour: 0, 0, 30, The prices didn't meet"]
}

test "once the houses have bought what she kept, she has none" {
  expect lines(flour_kept_back([:market, :home(:school)]))
    == ["Afi and Sika: 60, 1", "Afi > Sika, flour: 5, 25, 59, The seller had none"]
}

test "a buyer at her limit for canoes has all that she was told to buy" {
  expect lines(flour_topped_up())[1..]
    == ["Sika > Afi, flour: 6, 48, 58, The buyer had all that she was told to buy"]
}

test "meetings are counted up to the hour, and a pair has no rows until it has met" {
  expect lines(fish_for_canoes(), hour: 0) == ["Afi and Sika: 0, 0"]
  expect lines(fish_for_canoes(), hour: 1)
    == ["Afi and Sika: 1, 1", "Afi > Sika, fish: 2, 10, 0, no reason"]
  expect lines(fish_for_canoes(), hour: 24)
    == ["Afi and Sika: 4, 3", "Afi > Sika, fish: 14, 64, 1, The seller was keeping it back"]
}

test "the starter's meetings are the same with every switch turned on" {
  expect lines(each(starter_plan(:calm), with_every_switch_on(starter_plan(:calm)))) == [
    "Afi and Sika: 59, 30",
    "Afi > Sika, fish: 116, 508, 29, The buyer had all that she was told to buy",
    "Sika > Afi, fish: 0, 0, 59, It went the other way",
    "Afi > Sika, flour: 0, 0, 59, It went the other way",
    "Sika > Afi, flour: 62, 434, 29, The buyer had all that she was told to buy",
    "Afi and Bayi: 17, 0",
    "Sika and Bayi: 21, 0",
  ]
}

test "of two reasons that are as common, the one that happened first is given" {
  // Afi is keeping her flour at their first meeting, and has sold it to the school by their second.
  var fleet = flour_kept_back([:market, :home(:school)])
  fleet.canoes[0].orders[Int(Good.flour)].cargo = 3
  expect lines(fleet, hour: 12)[1] == "Afi > Sika, flour: 0, 0, 2, The seller was keeping it back"
  expect lines(fleet, hour: 13)[1] == "Afi > Sika, flour: 0, 0, 3, The seller had none"
}

// The auditor vouches for these months' meetings, so what's left to check is how they're added up.
test "each meeting so far is either a sale or a miss in each of its pair's rows" {
  month = Month(sample_plan(each(Kind.all), each(0..4), each(Season.all)))
  hour = each(1, 48, 185, 360)
  (found, crew) = (pairs(month, hour), month.plan.crew().size)
  deals =
    month.deals.filter(it => it.hour < hour and it.seller is :canoe(_) and it.buyer is :canoe(_))
  expect found.size == crew * (crew - 1) / 2
  expect found.sum(pair => pair.met) == month.meetings.count(it => it.hour < hour)
  rows = found.flat_map(pair => pair.exchanges)
  expect rows.sum(row => row.items) == deals.sum(deal => deal.count)
  expect rows.sum(row => row.coins) == deals.sum(deal => deal.count * deal.price)
  for pair in found {
    both = [Party.canoe(pair.one), Party.canoe(pair.other)]
    theirs = deals.filter(it => both.has(it.seller) and both.has(it.buyer))
    expect pair.dealt == Set.of(theirs.map(it => it.hour)).size
    for row in pair.exchanges {
      sales = theirs.filter(it => it.seller == :canoe(row.seller) and it.good == row.good)
      expect row.items == sales.sum(it => it.count)
      expect row.missed == pair.met - Set.of(sales.map(it => it.hour)).size
      expect (row.why is none) == (row.missed == 0)
    }
  }
}
