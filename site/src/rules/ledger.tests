import ./helpers { canoe_with, carrying, plan_with }

// Afi takes flour from the mill to the school, twice a day.
fn shuttle() -> Month {
  Month(plan_with([
    canoe_with([:home(:mill), :home(:school)], [(:flour, carrying(5, 7, up_to: 4))]),
  ]))
}

test "nothing is written before the month starts" {
  ledger = Ledger(shuttle(), 0)
  expect ledger.deals.is_empty() and ledger.wants().is_empty() and ledger.errands().is_empty()
  expect ledger.percent_met() is none and ledger.percent_wasted() is none
}

test "a night is counted once it's over" {
  expect Ledger(shuttle(), 35).lacked() == 0

  // The town uses 34 a night. On the third, it has only the makers' own 6, and the school's flour.
  ledger = Ledger(shuttle(), 36)
  expect (ledger.needed, ledger.lacked(), ledger.percent_met()) == (102, 26, 74)
}

test "the worst shortage comes first" {
  wants = Ledger(shuttle(), 360).wants()
  expect wants[0] == Want { home: :woodyard, good: :fish, count: 56, nights: 28, cause: :no_seller }
  expect wants.size == 20
}

test "journeys are counted once they've ended, by canoe and stop" {
  // The first day's second call at the school, in hour 9, finds its shelf full.
  expect Ledger(shuttle(), 9).errands().is_empty()
  ledger = Ledger(shuttle(), 10)
  expect ledger.errands() == [
    Errand {
      paddler: :afi,
      to: :home(:school),
      made: 2,
      wasted: 1,
      hours_lost: 3,
      why: :house_full,
    },
  ]
  expect ledger.percent_wasted() == 34
}

test "each purse is what it began with, plus takings, less payments" {
  month = shuttle()
  for hour in 0..=360 {
    purses = Ledger(month, hour).purses
    expect purses.size == 10 and purses.sum(purse => purse.coins) == month.coins
    expect purses.all(purse => purse.gain() == purse.took - purse.paid)
  }
}

test "a shortage is put down to its commonest cause, and not its first or its last" {
  causes: List<Cause> = [:no_seller, :too_dear, :too_dear, :sold_out]
  shortages = causes.map(cause => Shortage { day: 0, home: :mill, good: :fish, count: 1, cause })
  expect Ledger { ..Ledger(shuttle(), 0), shortages }.wants().map(it => it.cause) == [:too_dear]
}
