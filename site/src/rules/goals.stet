// What a good month looks like.
import ./ledger { Ledger }
import ./season { Season }

// `is_ceiling` marks a figure that has to stay under its target, and not reach it.
pub table Goal | label: Str        | unit: Str | is_ceiling: Bool {
  fed          | "Needs met"       | "%"       | false
  fresh        | "Fish spoiled"    | ""        | true
  busy         | "Journeys wasted" | "%"       | true
  living       | "Poorest trader"  | " coins"  | false
  solvent      | "Poorest house"   | " coins"  | false
}

table target(goal: Goal, season: Season) -> Int {
  :fed     | :harmattan          => 97
  :fed     | :low_water          => 98
  :fed     | _                   => 95
  :fresh   | :calm or :low_water => 45
  :fresh   | :hyacinth           => 70
  :fresh   | :harmattan          => 35
  :busy    | :calm               => 15
  :busy    | _                   => 10
  :living  | :calm               => 300
  :living  | _                   => 250
  :solvent | _                   => 50
}

// `figure` is none while there's nothing to measure, and such a goal isn't met.
pub data Score { key goal: Goal, figure: Int?, target: Int }

pub fn Score.is_met(self) -> Bool {
  figure = @figure else return false
  if @goal.is_ceiling { figure <= @target } else { figure >= @target }
}

pub fn scores(ledger: Ledger, season: Season) -> List<Score> {
  Goal.all.map(goal => Score { goal, figure: figure(goal, ledger), target: target(goal, season) })
}

fn figure(goal: Goal, ledger: Ledger) -> Int? {
  match goal {
    :fed => ledger.percent_met()
    :fresh => ledger.spoiled()
    :busy => ledger.percent_wasted()
    :living => ledger.trader_purses().map(it => it.coins).min()
    :solvent => ledger.house_purses().map(it => it.coins).min()
  }
}
