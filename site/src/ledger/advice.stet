// The one thing that's most worth mending, for each goal that can be missed.
import ../rules/goals { Goal }
import ../rules/ledger { Ledger, Purse }

pub fn advice(goal: Goal, ledger: Ledger) -> Text {
  match goal {
    :fed => {
      want = ledger.wants().first() else return ""
      "{want.home.label} went without {want.good.name} on {want.nights.with_noun("night", "nights")}. {want.cause.label}."
    }
    :fresh => {
      loss = ledger.losses().max_by(it => it.count) else return ""
      "{loss.party.label()} threw out the most fish, {loss.count} in all."
    }
    :busy => {
      errand = ledger.errands().first() else return "No canoe made a journey."
      "{errand.paddler.label} lost {errand.hours_lost} hours going to {errand.to.label()}. {errand.why.label}."
    }
    :living => poorest(ledger.trader_purses())
    :solvent => poorest(ledger.house_purses())
  }
}

fn poorest(purses: [Purse]) -> Text {
  purse = purses.min_by(it => it.coins) else return "No trader went out."
  "{purse.party.label()} took in {purse.took} and paid out {purse.paid}, which left {purse.coins}."
}
