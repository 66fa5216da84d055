import ./blame { LastOffers }
import ./plan { Order }
import ./reasons { Cause, Outcome }
import ./records { Lack }
import ./test_plans { buying, canoe_with, carrying, plan_with, selling }

fn opening(plan: Plan) -> Trading { Trading(Market(plan.opening())) }

fn afloat(good: Good, order: Order) -> plan.Canoe { canoe_with([:market], [(good, order)]) }

// What the house would put a shortage of this good down to, on the night after this call.
fn cause_after(call: Call, home: Home, good: Good) -> Cause {
  var last_offers = LastOffers()
  last_offers.note(call, home, 0)
  last_offers.blame(Lack { home, good, count: 1 }, 0, []).cause
}

fn sold(trading: Trading) -> List<Text> {
  trading.deals.map(it => "{it.seller.label()} > {it.buyer.label()}: {it.count} at {it.price}")
}

test "a household sells at the canoe's price, and keeps back its supper" {
  fleet = plan_with([afloat(:flour, buying(6, up_to: 16))])
  var trading = opening(fleet)
  expect trading.call(fleet, :afi, :mill, 0).outcome() == :traded
  expect sold(trading) == ["Maize Mill > Afi: 6 at 6"]
  expect trading.call(fleet, :afi, :mill, 1).outcome() == :house_sold_out
}

test "a household buys at the canoe's price, until its shelf is full" {
  fleet = plan_with([afloat(:flour, selling(7, cargo: 9))])
  var trading = opening(fleet)
  call = trading.call(fleet, :afi, :school, 0)
  expect call.outcome() == :traded
  expect sold(trading) == ["Afi > School: 4 at 7"]
  expect cause_after(call, :school, :flour) == :long_wait
  expect cause_after(call, :school, :fish) == :no_seller
  expect trading.call(fleet, :afi, :school, 1).outcome() == :house_has_enough
}

test "a steep price is paid only for what's needed tonight" {
  fleet = plan_with([afloat(:flour, selling(13, cargo: 9))])
  var trading = opening(fleet)
  expect trading.call(fleet, :afi, :school, 0).outcome() == :prices_apart
  _ = trading.market.use_up(Party.home(:school).seat(), :flour, 4)
  call = trading.call(fleet, :afi, :school, 1)
  expect call.outcome() == :traded
  expect sold(trading) == ["Afi > School: 2 at 13"]
  expect cause_after(call, :school, :flour) == :prices_apart
}

test "a canoe with a full hold sells before she buys" {
  canoe = canoe_with([:market], [(:fish, buying(4)), (:flour, selling(7, cargo: 16))])
  fleet = plan_with([canoe])
  var trading = opening(fleet)
  _ = trading.call(fleet, :afi, :reed_end, 0)
  expect sold(trading) == ["Afi > Reed End: 2 at 7", "Reed End > Afi: 2 at 4"]
}

test "a call that comes to nothing says why" {
  for (order, home, outcome) in [
    (buying(4), Home.mill, Outcome.prices_apart),
    (buying(5), Home.school, Outcome.no_offer),
    (buying(5, up_to: 3, cargo: 3), Home.mill, Outcome.canoe_has_enough),
    (buying(5, up_to: 3, cargo: 16), Home.mill, Outcome.canoe_no_room),
    (selling(5), Home.school, Outcome.canoe_sold_out),
  ] {
    fleet = plan_with([afloat(:flour, order)])
    var trading = opening(fleet)
    expect trading.call(fleet, :afi, home, 0).outcome() == outcome
  }
}

test "two canoes split the difference, whichever of them is selling" {
  fleet = plan_with([afloat(:flour, buying(9, up_to: 3)), afloat(:flour, selling(5, cargo: 8))])
  var trading = opening(fleet)
  expect trading.meet(fleet, :afi, :sika, 0).outcome() == :traded
  expect sold(trading) == ["Sika > Afi: 3 at 7"]
  expect trading.meet(fleet, :afi, :sika, 1).outcome() == :no_deal
}

test "two canoes don't sell a good straight back" {
  eager = afloat(:flour, carrying(6, 6, cargo: 4))
  fleet = plan_with([eager, eager])
  var trading = opening(fleet)
  _ = trading.meet(fleet, :afi, :sika, 0)
  expect sold(trading) == ["Afi > Sika: 4 at 6"]
}

test "a call says whose purse was empty" {
  // Her flour leaves Afi 30 coins, and her first fish takes 20.
  spent = canoe_with([:market], [(:flour, buying(1, cargo: 14)), (:fish, buying(20))])
  fleet = plan_with([spent, afloat(:flour, selling(9, cargo: 16))])
  var trading = opening(fleet)
  expect trading.call(fleet, :afi, :reed_end, 0).outcome() == :traded
  expect trading.call(fleet, :afi, :reed_end, 1).outcome() == :canoe_no_coins

  var traders = fleet.opening()
  traders[Party.home(:school).seat()] = trade.Trader(8, 9)
  var penniless = Trading(Market(traders))
  expect penniless.call(fleet, :sika, :school, 0).outcome() == :house_no_coins
}

test "a good that went one way in a meeting's first round doesn't come back in its second" {
  // Afi has no fish to sell until Sika has sold her some, and by then Sika has room for them.
  fleet = plan_with([afloat(:fish, carrying(6, 4)), afloat(:fish, carrying(6, 4, cargo: 8))])
  var trading = opening(fleet)
  _ = trading.meet(fleet, :afi, :sika, 0)
  expect sold(trading) == ["Sika > Afi: 8 at 5"]
}

test "a call goes round as often as it takes, and its last round gives the reason" {
  canoe = canoe_with([:market], [(:fish, buying(4, up_to: 3)), (:flour, selling(4, cargo: 16))])
  fleet = plan_with([canoe])

  // Each sale gives one side the coins, or the other the room, for just one more.
  var traders = fleet.opening(), fisher = trade.Trader(4, 20)
  fisher.store(goods.Item { good: :fish, made_on: 0 }, 9)
  traders[Party.home(:reed_end).seat()] = fisher
  var trading = Trading(Market(traders))
  call = trading.call(fleet, :afi, :reed_end, 0)
  expect call.outcome() == :traded
  (flour, fish) = ("Afi > Reed End: 1 at 4", "Reed End > Afi: 1 at 4")
  expect sold(trading) == [flour, fish, flour, fish, flour, fish, flour]
  expect cause_after(call, :reed_end, :flour) == :long_wait
}

test "a meeting gives the first reason that applies to each sale that wasn't made" {
  // Each case mends the one fault that the case before it was blamed on.
  for (cargo, keeps, bid, up_to, firewood, why) in [
    (0, 2, 4, 0, 16, Refusal.no_room),
    (0, 2, 4, 0, 0, Refusal.has_enough),
    (0, 2, 4, 8, 0, Refusal.sold_out),
    (2, 2, 4, 8, 0, Refusal.kept_back),
    (3, 2, 4, 8, 0, Refusal.prices_apart),
    (3, 2, 5, 8, 0, Refusal.no_coins),
  ] {
    fleet = plan_with([
      afloat(:flour, test_plans.also_selling(selling(1, cargo: cargo), 5, keeps)),
      afloat(:flour, buying(bid, up_to: up_to)),
    ])

    var traders = fleet.opening(), sika = trade.Trader(4, 16)
    sika.store(goods.Item { good: :firewood, made_on: 0 }, firewood)
    traders[Party.canoe(:sika).seat()] = sika
    var trading = Trading(Market(traders))
    expect trading.meet(fleet, :afi, :sika, 0).misses == [Miss { seller: :afi, good: :flour, why }]
  }
}

test "a meeting's reason comes from its last round" {
  // In the first round Afi has no fish. In the last, it has gone the other way.
  fleet = plan_with([afloat(:fish, carrying(6, 4)), afloat(:fish, carrying(6, 4, cargo: 8))])
  var trading = opening(fleet)
  expect trading.meet(fleet, :afi, :sika, 0).misses
    == [Miss { seller: :afi, good: :fish, why: :other_way }]
}

test "an old fish holds up fresher ones at a meeting, as it does at a house" {
  firm = plan.Canoe {
    ..afloat(:fish, test_plans.also_selling(selling(1, cargo: 1), 5, 1)),
    marks_down: false,
  }

  for (bid, why) in [(5, Refusal.held_up), (4, Refusal.prices_apart)] {
    fleet = plan_with([firm, afloat(:fish, buying(bid))])
    var trading = opening(fleet)
    trading.market.store(Party.canoe(:afi).seat(), goods.Item { good: :fish, made_on: 1 }, 1)
    expect trading.meet(fleet, :afi, :sika, 12).misses == [Miss { seller: :afi, good: :fish, why }]
  }
}
