import ./reasons { Cause }
import ./samples { Kind, sample_plan }
import ./test_plans { buying, canoe_with, carrying, flour_shuttle, plan_with, selling }

fn lacked(month: Month, home: Home, good: Good) -> List<Shortage> {
  month.shortages.filter(it => it.home == home and it.good == good)
}

test "with no canoes, the shelves are bare by the third night and no coin moves" {
  month = Month(Plan {})
  expect month.deals.is_empty() and month.journeys.is_empty()
  expect month.coins == Home.all.sum(home => home.savings)
  expect lacked(month, :school, :flour).size == 28
  expect lacked(month, :school, :flour)[0]
    == Shortage { day: 2, home: :school, good: :flour, count: 2, cause: :no_seller }
  expect lacked(month, :mill, :flour).is_empty()
}

test "fish that nobody collects spoils after its fourth day" {
  month = Month(Plan {})

  // Reed End ate four of its first nine.
  expect month.spoilage[0] == Spoilage { day: 3, party: :home(:reed_end), count: 5 }
}

test "a shuttle keeps the school in flour, and earns the difference" {
  month = Month(flour_shuttle())
  expect lacked(month, :school, :flour).is_empty()

  // The school fills its shelf with 4, and then makes up 2 on each of 29 days. Afi ends with 4.
  expect month.trader(:canoe(:afi), 360).coins == 100 + 62 * 7 - 66 * 5
  expect month.trader(:home(:school), 360).coins == Home.school.savings - 62 * 7

  // She calls twice a day at each end, and her second call at the school finds nothing to do.
  expect month.journeys[..3].map(it => (it.began, it.ended, it.outcome))
    == [(1, 4, :traded), (4, 7, :traded), (7, 10, :house_has_enough)]
  expect month.journeys.size == 119
}

test "a household that goes short makes less the next morning" {
  var market = Market(Home.all.map(home => Trader(0, 99)))
  hungry = [Good.fish, Good.firewood].map(good => Lack { home: :far_pens, good, count: 1 })
  make_goods(edit market, :calm, 1, hungry)
  expect market.traders[Party.home(:far_pens).seat()].count(:fish) == 4
  expect market.traders[Party.home(:reed_end).seat()].count(:fish) == 9
}

test "fish is handed on at the dawn market, and keeps its age" {
  fetcher = canoe_with([:home(:reed_end), :market], [(:fish, carrying(4, 5))])
  seller = canoe_with([:market, :home(:school)], [(:fish, carrying(7, 9, up_to: 4))])
  month = Month(plan_with([fetcher, seller]))
  expect month.deals[..3] == [
    Deal {
      hour: 0,
      seller: :home(:reed_end),
      buyer: :canoe(:afi),
      good: :fish,
      age: 0,
      price: 4,
      count: 8,
    },
    Deal {
      hour: 5,
      seller: :canoe(:afi),
      buyer: :canoe(:sika),
      good: :fish,
      age: 0,
      price: 6,
      count: 4,
    },
    Deal {
      hour: 15,
      seller: :canoe(:sika),
      buyer: :home(:school),
      good: :fish,
      age: 1,
      price: 7,
      count: 2,
    },
  ]
}

test "a shortage is blamed on the price, or on an empty canoe" {
  for (order, cause) in [
    (selling(20, cargo: 9), Cause.prices_apart),
    (selling(5), Cause.sold_out),
  ] {
    month = Month(plan_with([canoe_with([:home(:school)], [(:flour, order)])]))
    expect lacked(month, :school, :flour)[0].cause == cause
  }
}

// The last day, up to that of the shortage, on which a canoe called with an offer to sell the good.
fn last_offered(month: Month, shortage: Shortage) -> Int? {
  sellers =
    month.plan.crew().filter(it => month.plan.canoe(it).order(shortage.good).offers.value.sells)
  for hour in reverse 0..(shortage.day + 1) * 12 {
    steps = sellers.map(it => month.timetables[Int(it)][hour])
    if steps.any(it => it.is_call() and it.to == shortage.home.spot) { return hour / 12 }
  }

  none
}

test "the calls are blamed only if a full store couldn't last, and spoiling only if fish spoiled" {
  month = Month(sample_plan(each(Kind.all), each(0..10), each(Season.all)))
  for shortage in month.shortages.filter(it => it.cause is :long_wait | :spoiled) {
    called = last_offered(month, shortage) else panic("no canoe has called to sell it")
    if shortage.cause == :long_wait {
      expect shortage.day - called >= if shortage.good == :fish { 2 } else { 4 }
    } else {
      thrown_out = month.spoilage.filter(it => it.party == :home(shortage.home))
      expect shortage.good == :fish and thrown_out.any(it => called <= it.day < shortage.day)
    }
  }
}

test "a household that only ever buys runs out of money" {
  route: List<plan.Stop> = [:home(:reed_end), :home(:old_quarter), :home(:woodyard)]
  month = Month(plan_with([canoe_with(route, [(:fish, carrying(4, 9))])]))
  expect lacked(month, :woodyard, :fish).last()?.cause == Cause.no_coins
}

fn deals_in(month: Month, hours: Int, from: Int = 0) -> List<Text> {
  month.deals.filter(it => from <= it.hour < from + hours).map(it => {
    "{it.hour}: {it.seller.label()} > {it.buyer.label()}, {it.count} {it.good.name} of age {it.age} at {it.price}"
  })
}

test "a sale that makes room in a hold lets her buy at the same meeting" {
  afi = canoe_with([:market], [(:flour, selling(6, cargo: 16)), (:fish, buying(6))])
  sika = canoe_with([:market], [(:fish, selling(4, cargo: 8)), (:flour, buying(8))])
  month = Month(plan_with([afi, sika]))
  expect deals_in(month, 12)
    == ["0: Afi > Sika, 8 flour of age 0 at 7", "0: Sika > Afi, 8 fish of age 0 at 5"]
  expect [Paddler.afi, Paddler.sika].map(it => month.trader(:canoe(it), 1).coins) == [36, 52]
}

test "a penniless fisher who's paid during a call spends it in that call" {
  orders: List<(Good, plan.Order)> = [
    (:flour, selling(10, cargo: 16)),
    (:fish, buying(4, up_to: 1)),
  ]
  month = Month(plan_with([canoe_with([:home(:reed_end)], orders)]))

  // Hour 192 is Day 17 at 06:00.
  expect deals_in(month, 2, from: 192)
    == ["192: Reed End > Afi, 1 fish of age 3 at 2", "192: Afi > Reed End, 1 flour of age 16 at 10"]
}

test "two canoes who each buy and sell fish make one deal, and don't undo it" {
  afi = canoe_with([:market], [(:fish, carrying(6, 4, cargo: 8))])
  sika = canoe_with([:market], [(:fish, carrying(6, 4))])
  expect deals_in(Month(plan_with([afi, sika])), 12) == ["0: Afi > Sika, 8 fish of age 0 at 5"]
}

test "a canoe sells to another at her price for canoes, down to what she keeps" {
  var fleet = test_plans.flour_kept_back([:market])
  expect deals_in(Month(fleet), 360) == ["0: Afi > Sika, 5 flour of age 0 at 5"]
  fleet.canoes[0].orders[Int(Good.flour)].switch_other_offers(false)
  expect Month(fleet).deals.is_empty()
}

test "households can buy what she keeps from canoes" {
  month = Month(test_plans.flour_kept_back([:market, :home(:school)]))
  expect deals_in(month, 360)
    == ["0: Afi > Sika, 5 flour of age 0 at 5", "3: Afi > School, 3 flour of age 0 at 9"]
  expect month.trader(:canoe(:afi), 360).coins == 112
}

test "she pays canoes more than makers, and counts all that's aboard toward her limit" {
  month = Month(test_plans.flour_topped_up())
  expect deals_in(month, 360)
    == ["0: Maize Mill > Afi, 4 flour of age 0 at 5", "3: Sika > Afi, 6 flour of age 0 at 8"]
  expect [Paddler.afi, Paddler.sika].map(it => month.trader(:canoe(it), 360).coins) == [32, 68]
}

test "her price for canoes is marked down too, and it's the freshest fish that she keeps" {
  month = Month(test_plans.fish_for_canoes())
  expect deals_in(month, 24).filter(deal => deal.contains("Sika")) == [
    "0: Afi > Sika, 2 fish of age 0 at 5",
    "7: Afi > Sika, 6 fish of age 0 at 5",
    "19: Afi > Sika, 6 fish of age 1 at 4",
  ]
  expect month.trader(:canoe(:afi), 20).items == List.filled(4, Item { good: :fish, made_on: 1 })
}

test "turning on every switch for the first time changes nothing in the month" {
  fleet = sample_plan(each(Kind.busy, Kind.extreme, Kind.relay), each(0..8), :calm)
  (before, after) = (Month(fleet), Month(test_plans.with_every_switch_on(fleet)))
  expect after.deals == before.deals and after.journeys == before.journeys
}
