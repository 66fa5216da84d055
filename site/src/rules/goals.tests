// Spoilers: this file has a winning plan for each season.
import ./audit { audit }
import ./goods { Good, Price }
import ./month { Month }
import ./pairs { pairs }
import ./plan { Canoe, Load, Order, Plan, Stop }
import ./starter { starter_plan }
import ./test_plans {
  also_buying, also_selling, buying, canoe_with, carrying, holding, in_season, plan_with, round,
  selling,
}
import ./town { Home }

fn goals_met(plan: Plan) -> List<Goal> {
  month = Month(plan)
  audit(month)
  scores(Ledger(month, 360), plan.season).filter(it => it.is_met()).map(it => it.goal)
}

// Four canoes, evenly spaced, go right round the town with a little of everything.
pub fn calm_winner() -> Plan {
  ring: List<Home> = [
    :mill, :school, :gari, :mangrove, :far_pens, :guesthouse, :reed_end, :old_quarter, :woodyard,
  ]
  orders: List<(Good, Order)> = [
    (:fish, carrying(4, 7)),
    (:firewood, carrying(4, 7, up_to: 4)),
    (:flour, carrying(5, 8, up_to: 4)),
  ]
  plan_with([0, 2, 4, 6].map(start => round(ring[start..] + ring[..start], orders)))
}

// A good's prices for houses, and for canoes, with how many she buys up to or keeps.
table Relayed | good: Good | from_makers: (Price, Load) | to_houses: Price | afloat: Price
    | keeps: Load | up_to: Load {
  fish     | :fish     | (4, 12) | 9  | 3 | 1 | 4
  firewood | :firewood | (6, 11) | 6  | 4 | 2 | 4
  flour    | :flour    | (5, 9)  | 10 | 6 | 2 | 3
}

// She passes on whatever is made on her round, and gets the rest from other canoes.
fn relay(homes: List<Home>) -> Canoe {
  orders = Relayed.all.map(it => {
    order = if homes.any(home => home.makes == it.good) {
      (price, up_to) = it.from_makers
      also_selling(carrying(price, it.to_houses, up_to: up_to), it.afloat, it.keeps)
    } else {
      also_buying(selling(it.to_houses), it.afloat, it.up_to)
    }

    (it.good, order)
  })

  canoe_with([Stop.market] + homes.map(home => Stop.home(home)), orders)
}

pub fn low_water_winner() -> Plan {
  fleet = plan_with([
    relay([:mangrove, :gari]),
    relay([:mill, :woodyard]),
    relay([:far_pens, :guesthouse]),
    relay([:school]),
    relay([:reed_end, :old_quarter]),
  ])

  Plan { ..fleet, season: :low_water }
}

fn figures(plan: Plan) -> List<Int> {
  scores(Ledger(Month(plan), 360), plan.season).filter_map(score => score.figure)
}

test "the starter plans' figures, with or without every switch turned on" {
  expect figures(starter_plan(:calm)) == [53, 120, 6, 211, 57]
  expect figures(test_plans.with_every_switch_on(starter_plan(:calm))) == [53, 120, 6, 211, 57]
  expect figures(starter_plan(:low_water)) == [54, 120, 1, 211, 120]
}

test "low water can be won, by passing goods from canoe to canoe" {
  expect goals_met(low_water_winner()) == Goal.all
  expect figures(low_water_winner()) == [100, 40, 1, 343, 100]
  month = Month(low_water_winner())
  expect month.deals.sum(deal => deal.count) == 2473
  expect pairs(month, 360).sum(pair => pair.exchanges.sum(it => it.items)) == 671
}

test "a figure that equals its target meets it, and one that's missing doesn't" {
  expect [94, 95].map(it => Score { goal: :fed, figure: it, target: 95 }.is_met()) == [false, true]
  expect [45, 46].map(it => Score { goal: :fresh, figure: it, target: 45 }.is_met())
    == [true, false]
  expect not Score { goal: :busy, figure: none, target: 15 }.is_met()
}

test "each season has its own targets" {
  ledger = Ledger(Month(Plan {}), 0)
  expect Season.all.map(season => scores(ledger, season).map(it => it.target))
    == [[95, 45, 15, 300, 50], [95, 70, 10, 250, 50], [97, 35, 10, 250, 50], [98, 45, 10, 250, 50]]
}

test "the poorest trader is one who went out, and the poorest house is a house" {
  // Cargo leaves Afi 20 coins and Sika 91. The other three are ashore, with none.
  fleet = plan_with([
    round([:mill], [(:flour, selling(20, cargo: 16))]),
    round([:mill], [(:firewood, selling(20, cargo: 3))]),
  ])
  ledger = Ledger(Month(fleet), 360)
  expect (figure(:living, ledger), figure(:solvent, ledger)) == (20, 120)
}

test "doing nothing, or keeping the starter plan, leaves most goals unmet" {
  season = each(Season.all)
  expect goals_met(Plan { season }) == [:solvent]
  expect goals_met(starter_plan(season)).size <= 2
}

test "calm water can be won, but the same plan doesn't win the other seasons" {
  season = each(Season.all)
  expect (goals_met(in_season(calm_winner(), season)) == Goal.all) == (season == :calm)
}

// The next two plans were found by a search, which is why they look untidy.
test "the hyacinth season can be won" {
  fleet = plan_with([
    round(
      [
        :mill, :school, :mangrove, :gari, :far_pens, :guesthouse, :reed_end, :old_quarter,
        :woodyard,
      ],
      [(:fish, carrying(4, 6, up_to: 15)), (:flour, carrying(6, 10, up_to: 4))],
    ),
    round(
      [:gari, :mangrove, :far_pens, :guesthouse, :reed_end, :mill, :old_quarter, :school],
      [(:fish, carrying(5, 9, up_to: 12, cargo: 4)), (:flour, carrying(5, 9, up_to: 12, cargo: 8))],
    ),
    round(
      [:guesthouse, :reed_end, :old_quarter, :woodyard, :school, :gari, :mangrove, :far_pens],
      [
        (:fish, carrying(5, 6, up_to: 12, cargo: 3)),
        (:firewood, carrying(3, 3, up_to: 5, cargo: 7)),
        (:flour, carrying(5, 10, up_to: 16, cargo: 4)),
      ],
    ),
    round(
      [:school, :mangrove, :reed_end, :old_quarter, :guesthouse],
      [
        (:fish, carrying(1, 15, up_to: 2)),
        (:firewood, carrying(3, 6, up_to: 14, cargo: 4)),
        (:flour, buying(7, up_to: 1)),
      ],
    ),
    round(
      [
        :school, :old_quarter, :woodyard, :mill, :mangrove, :far_pens, :gari, :guesthouse,
        :reed_end,
      ],
      [
        (:fish, carrying(4, 8, up_to: 8)),
        (:firewood, carrying(5, 6, up_to: 11, cargo: 4)),
        (:flour, selling(7, cargo: 6)),
      ],
    ),
  ])

  expect goals_met(Plan { ..fleet, season: :hyacinth }) == Goal.all
}

test "the harmattan can be won" {
  fleet = plan_with([
    round(
      [:gari, :mangrove, :far_pens, :guesthouse, :reed_end, :old_quarter, :woodyard, :school],
      [
        (:fish, carrying(4, 7, up_to: 15, cargo: 4)),
        (:firewood, carrying(3, 5, up_to: 11, cargo: 4)),
        (:flour, holding(7)),
      ],
    ),
    round(
      [:reed_end, :woodyard, :old_quarter, :guesthouse, :mangrove, :school],
      [
        (:fish, carrying(15, 11, up_to: 3, cargo: 1)),
        (:firewood, carrying(3, 5, up_to: 10, cargo: 6)),
        (:flour, selling(10, cargo: 7)),
      ],
    ),
    round(
      [:mill, :guesthouse, :far_pens, :mangrove, :gari, :school],
      [
        (:fish, carrying(4, 9, up_to: 8)),
        (:firewood, carrying(5, 5, up_to: 13, cargo: 4)),
        (:flour, holding(1)),
      ],
    ),
    round(
      [:gari, :guesthouse, :woodyard, :old_quarter, :far_pens],
      [
        (:fish, carrying(7, 12, up_to: 0, cargo: 2)),
        (:firewood, buying(3, up_to: 6, cargo: 3)),
        (:flour, carrying(5, 7, up_to: 10, cargo: 5)),
      ],
    ),
    round(
      [:old_quarter, :mill, :mangrove, :school, :reed_end],
      [
        (:fish, carrying(4, 6, up_to: 6)),
        (:firewood, selling(13, cargo: 1)),
        (:flour, carrying(6, 9, up_to: 9, cargo: 1)),
      ],
    ),
  ])

  expect goals_met(Plan { ..fleet, season: :harmattan }) == Goal.all
}
