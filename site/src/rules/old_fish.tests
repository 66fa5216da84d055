// Months in which a trader turns down old fish.
import ../words
import ./calendar { Hour }
import ./goods { Good }
import ./ledger { Ledger }
import ./month { Month }
import ./pairs { pairs }
import ./plan { Canoe, Order, Paddler, Stop }
import ./reasons { Outcome }
import ./records { Party, Spoilage }
import ./test_plans { also_buying, buying, canoe_with, plan_with, school_run, selling }

const too_old = "The fish were too old for the buyer"

fn purchases(month: Month, buyer: Party, hour: Hour = 360) -> List<Text> {
  month.deals.filter(it => it.buyer == buyer and it.hour < hour).map(it => {
    "{words.moment(it.hour)}: {it.count} at {it.price}, {words.age(it.age)}"
  })
}

// Afi's and Sika's, at the month's end.
fn purses(month: Month) -> List<Int> {
  [Paddler.afi, Paddler.sika].map(it => month.trader(:canoe(it), 360).coins)
}

// Afi and Sika's row under Meetings.
fn row(month: Month, hour: Hour) -> Text {
  it = pairs(month, hour)[0].exchanges[0]
  "{it.items}, {it.coins}, {it.missed}, {it.why?.label else "no reason"}"
}

fn fresh_only(stops: List<Stop>, fish: Order) -> Canoe {
  Canoe { ..canoe_with(stops, [(:fish, fish)]), oldest_fish: :fresh }
}

const at_any_age: List<Text> = [
  "Day 1, 06:00: 2 at 5, fresh",
  "Day 2, 11:00: 2 at 4, 1 day old",
  "Day 3, 11:00: 2 at 3, 2 days old",
  "Day 4, 11:00: 2 at 2, 3 days old",
]

test "at any age, she buys fish that then spoil in her canoe" {
  month = Month(school_run(:any_age))
  expect purchases(month, :canoe(:sika)) == at_any_age
  expect month.spoilage.filter(it => it.party is :canoe(_))
    == [Spoilage { day: 3, party: :canoe(:sika), count: 2 }]
  expect purses(month) == [96, 94]
}

test "at 2 days old, she buys none at three days, but still sells them" {
  month = Month(school_run(:two_days))
  expect purchases(month, :canoe(:sika)) == at_any_age[..3]
  expect month.spoilage.filter(it => it.party is :canoe(_))
    == [Spoilage { day: 3, party: :canoe(:afi), count: 2 }]
  expect purchases(month, :home(:school)).last() == "Day 4, 09:00: 2 at 2, 3 days old"
  expect purses(month) == [92, 98]
}

test "at fresh only, she buys only on the first day" {
  month = Month(school_run(:fresh))
  expect purchases(month, :canoe(:sika)) == at_any_age[..1]
  expect purses(month) == [78, 100]
  expect pairs(month, 48).map(it => (it.met, it.dealt)) == [(8, 1)]
  expect row(month, 48) == "2, 10, 7, {too_old}"
}

test "the choice covers her other offers to canoes" {
  var fleet = school_run(:one_day)
  fleet.canoes[1].set_order(:fish, also_buying(selling(6), 5, 2))
  month = Month(fleet)
  expect purchases(month, :canoe(:sika)) == at_any_age[..2]
  expect purses(month) == [86, 100]

  // The two reasons tie at 3, and this one happened first.
  expect row(month, 48) == "4, 18, 6, The buyer had all that she was told to buy"
  expect month.meetings.count(it => it.hour < 48 and it.misses.any(miss => miss.why == :too_old))
    == 3
}

test "the choice doesn't touch flour or firewood" {
  month = Month(school_run(:fresh, good: :flour))

  // Unlike fish, flour finds room at the school on Day 1, so she's back for more that morning.
  expect purchases(month, :canoe(:sika)) == [
    "Day 1, 06:00: 2 at 5, fresh",
    "Day 1, 11:00: 2 at 5, fresh",
    "Day 2, 11:00: 2 at 5, 1 day old",
    "Day 3, 11:00: 2 at 5, 2 days old",
  ]
  expect purses(month) == [100, 108]
  for good in [Good.flour, Good.firewood] {
    expect Month(school_run(:fresh, good: good)).deals
      == Month(school_run(:any_age, good: good)).deals
  }
}

test "a meeting's reason goes from the price, to age, to the seller's having none" {
  afi = canoe_with([:market], [(:fish, selling(9, cargo: 8))])
  month = Month(plan_with([afi, fresh_only([:market], buying(5))]))
  expect month.deals.is_empty()
  expect row(month, 24) == "0, 0, 2, The prices didn't meet"
  expect row(month, 36) == "0, 0, 3, {too_old}"
  expect row(month, 360) == "0, 0, 30, The seller had none"
}

test "a house's new catch is fresh on the day of the sale" {
  month = Month(plan_with([fresh_only([:home(:reed_end)], buying(4, up_to: 16))]))
  expect purchases(month, :canoe(:afi), hour: 24)
    == ["Day 1, 06:00: 8 at 4, fresh", "Day 2, 06:00: 8 at 4, fresh"]
  expect month.trader(:canoe(:afi), 24).coins == 36
}

test "yesterday's fish has to go first, so she buys none of today's, and her journeys are wasted" {
  month = Month(plan_with([fresh_only([:home(:reed_end), :market], buying(4, up_to: 2))]))
  expect month.trader(:home(:reed_end), 48).items.any(it => it.good == :fish and it.made_on == 4)
  expect purchases(month, :canoe(:afi)) == ["Day 1, 06:00: 2 at 4, fresh"]
  expect Ledger(month, 360).errands().first_where(it => it.to == :home(:reed_end))?.why.label
    == too_old
}

test "among a journey's reasons, age ranks straight after the household's having no money" {
  expect Outcome.too_old.or_better(:house_no_coins) == :house_no_coins
  expect Outcome.held_up.or_better(:too_old) == :too_old
}
