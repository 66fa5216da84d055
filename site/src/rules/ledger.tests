import ./samples { Kind, sample_plan }
import ./season { Season }
import ./test_plans { canoe_with, carrying, flour_shuttle, plan_with }

fn shuttle() -> Month { Month(flour_shuttle()) }

test "nothing is written before the month starts" {
  ledger = Ledger(shuttle(), 0)
  expect ledger.deals.is_empty() and ledger.wants().is_empty() and ledger.errands().is_empty()
  expect ledger.percent_met() is none and ledger.percent_wasted() is none
}

test "a night is counted once it's over" {
  expect Ledger(shuttle(), 35).lacked() == 0

  // The town uses 34 a night. On the third, it has only the makers' own 6, and the school's flour.
  ledger = Ledger(shuttle(), 36)
  expect (ledger.needed, ledger.lacked(), ledger.percent_met()) == (102, 26, 74)
}

test "the worst shortage comes first" {
  wants = Ledger(shuttle(), 360).wants()
  expect wants[0] == Want { home: :woodyard, good: :fish, count: 56, nights: 28, cause: :no_seller }
  expect wants.size == 20
}

test "journeys are counted once they've ended, by canoe and stop" {
  // The first day's second call at the school, in hour 9, finds its shelf full.
  expect Ledger(shuttle(), 9).errands().is_empty()
  ledger = Ledger(shuttle(), 10)
  expect ledger.errands() == [
    Errand {
      paddler: :afi,
      to: :home(:school),
      made: 2,
      wasted: 1,
      hours_lost: 3,
      why: :house_has_enough,
    },
  ]
  expect ledger.percent_wasted() == 34
}

test "each purse is what it began with, plus takings, less payments" {
  month = shuttle()
  for hour in 0..=360 {
    purses = Ledger(month, hour).purses
    expect purses.size == 10 and purses.sum(purse => purse.coins) == month.coins
    expect purses.all(purse => purse.gain() == purse.took - purse.paid)
  }
}

test "a shortage is put down to its commonest cause, and not its first or its last" {
  causes: List<Cause> = [:no_seller, :prices_apart, :prices_apart, :sold_out]
  shortages = causes.map(cause => Shortage { day: 0, home: :mill, good: :fish, count: 1, cause })
  expect Ledger { ..Ledger(shuttle(), 0), shortages }.wants().map(it => it.cause) == [:prices_apart]
}

// The auditor vouches for these months' records, so what's left to check is how they're added up.
// The hours fall on either side of a night, and in the middle of a day.
fn sample_ledger() -> (Month, Hour, Ledger) {
  month = Month(sample_plan(each(Kind.all), each(0..4), each(Season.all)))
  hour = each(47, 48, 185, 360)
  (month, hour, Ledger(month, hour))
}

fn is_commonest<T: Equal + Copy>(chosen: T, values: [T]) -> Bool {
  values.all(other => values.count(it => it == other) <= values.count(it => it == chosen))
}

test "each shortage so far is in one row, which gives its usual reason" {
  (month, hour, ledger) = sample_ledger()
  so_far = month.shortages.filter(it => (it.day + 1) * 12 <= hour)
  wants = ledger.wants()
  expect wants.size == Set.of(so_far.map(it => (it.home, it.good))).size
  expect wants.sum(want => want.count) == ledger.lacked()
  for i, want in wants {
    own = so_far.filter(it => (it.home, it.good) == (want.home, want.good))
    expect (want.count, want.nights) == (own.sum(it => it.count), own.size)
    expect is_commonest(want.cause, own.map(it => it.cause))
    if i > 0 { expect want.count <= wants[i - 1].count }
  }

  // The harmattan doubles the 10 bundles that are burned each night.
  needed = hour / 12 * if month.plan.season == :harmattan { 44 } else { 34 }
  met = needed - so_far.sum(it => it.count)
  percent = ledger.percent_met() else panic("a night has passed")
  expect percent * needed <= 100 * met < (percent + 1) * needed
}

test "each wasted journey so far is in one row, which gives its usual reason" {
  (month, hour, ledger) = sample_ledger()
  so_far = month.journeys.filter(it => it.ended <= hour)
  wasted = so_far.filter(it => it.outcome != :traded)
  errands = ledger.errands()
  expect errands.size == Set.of(wasted.map(it => (it.paddler, it.to))).size
  expect errands.sum(errand => errand.wasted) == ledger.wasted()
  for i, errand in errands {
    own = wasted.filter(it => (it.paddler, it.to) == (errand.paddler, errand.to))
    expect errand.made == so_far.count(it => (it.paddler, it.to) == (errand.paddler, errand.to))
    expect (errand.wasted, errand.hours_lost) == (own.size, own.sum(it => it.ended - it.began))
    expect is_commonest(errand.why, own.map(it => it.outcome))
    if i > 0 { expect errand.hours_lost <= errands[i - 1].hours_lost }
  }

  percent = ledger.percent_wasted() else panic("a journey has ended")
  expect (percent - 1) * so_far.size < 100 * wasted.size <= percent * so_far.size
}

test "each spoiled fish so far is put down to whoever held it" {
  (month, hour, ledger) = sample_ledger()
  var thrown_out = Map<Party, Int>()
  for it in month.spoilage {
    if (it.day + 1) * 12 <= hour { thrown_out.get_or_insert(it.party, 0) += it.count }
  }

  expect ledger.losses().size == thrown_out.size
  expect Map.of(ledger.losses(), loss => (loss.party, loss.count)) == thrown_out
  expect ledger.spoiled() == thrown_out.values().sum()
}

test "the purses hold all of the town's coins, and the deals account for every change" {
  (month, _, ledger) = sample_ledger()
  expect ledger.purses.sum(purse => purse.coins) == month.coins
  expect ledger.purses.all(purse => purse.coins == purse.opening + purse.took - purse.paid)
  expect ledger.purses.sum(purse => purse.took) == ledger.deals.sum(it => it.price * it.count)
  expect ledger.house_purses().size == 9
  expect ledger.trader_purses().size == month.plan.canoes.count(canoe => canoe.stops.size > 0)
}

fn wasted_rows(ledger: Ledger) -> List<Text> {
  ledger.errands().map(it => "{it.to.label()}, {it.wasted} of {it.made}: {it.why.label}")
}

test "only a full hold is said to have no room" {
  (firewood, why) = each(
    (0, "She had all that she was told to buy"),
    (15, "She had all that she was told to buy"),
    (16, "She had no room for more"),
  )
  var afi = canoe_with([:home(:mill), :home(:gari)], [(:flour, test_plans.buying(5, up_to: 0))])
  afi.orders[Int(Good.firewood)].cargo = firewood
  expect wasted_rows(Ledger(Month(plan_with([afi])), 360))
    == ["Gari Landing, 36 of 36: {why}", "Maize Mill, 35 of 35: {why}"]
}

test "an old fish that holds up fresher ones is blamed, and not the price" {
  route: List<Stop> = [:home(:reed_end), :home(:woodyard)]
  afi = plan.Canoe { ..canoe_with(route, [(:fish, carrying(4, 7, up_to: 12))]), marks_down: false }
  ledger = Ledger(Month(plan_with([afi])), 48)
  why = "An old fish held up the fresher ones"
  wants = ledger.wants().filter(it => it.home == :woodyard and it.good == :fish)
  expect wants.map(it => (it.count, it.nights, it.cause.label)) == [(2, 1, why)]
  expect wasted_rows(ledger).has("Woodyard, 4 of 5: {why}")
}
