// What happens when a canoe calls at a house, or meets another canoe.
import ./calendar { Hour, day_of }
import ./goods { Good }
import ./market { Market }
import ./plan { Paddler, Plan }
import ./records { Cause, Deal, Outcome, Party }
import ./town { Home }
import ./trade { Refusal, Terms }

// The market, with a note of everything that has been sold in it.
pub type Trading {
  pub market: Market,
  pub readonly deals: List<Deal> = [],
  causes: Map<(Home, Good), Cause> = Map(),
}

pub fn Trading.new(take market: Market) -> Trading { Trading { market } }

// What would be to blame if this household ran short of this good now.
pub fn Trading.cause(self, home: Home, good: Good) -> Cause {
  @causes.get((home, good)) else :no_seller
}

// A canoe sells first, which gives her the coins and the room to buy.
pub fn Trading.call(edit self, plan: Plan, paddler: Paddler, home: Home, hour: Hour) -> Outcome {
  claim @market.coins == old @market.coins

  deals_before = @deals.size
  var outcome = Outcome.no_offer
  for good in Good.all {
    refusal = @sell_all(plan, :canoe(paddler), :home(home), good, hour) else continue
    @causes[(home, good)] = cause_of(refusal)
    outcome = outcome.or_better(outcome_of_selling(refusal))
  }

  for good in Good.all {
    refusal = @sell_all(plan, :home(home), :canoe(paddler), good, hour) else continue
    outcome = outcome.or_better(outcome_of_buying(refusal))
  }

  if @deals.size > deals_before { :traded } else { outcome }
}

// Each good goes only one way at a meeting, so two canoes never sell it straight back.
pub fn Trading.meet(edit self, plan: Plan, one: Paddler, other: Paddler, hour: Hour) -> Outcome {
  claim @market.coins == old @market.coins

  deals_before = @deals.size
  for good in Good.all {
    deals_so_far = @deals.size
    _ = @sell_all(plan, :canoe(one), :canoe(other), good, hour)
    if @deals.size == deals_so_far { _ = @sell_all(plan, :canoe(other), :canoe(one), good, hour) }
  }

  if @deals.size > deals_before { :traded } else { :no_deal }
}

// Sells one item after another, and returns what stopped it, or none if either side has no offer.
fn Trading.sell_all(
  edit self,
  plan: Plan,
  seller: Party,
  buyer: Party,
  good: Good,
  hour: Hour,
) -> Refusal? {
  claim @market.coins == old @market.coins

  today = day_of(hour)
  var latest: Deal? = none
  loop {
    // The terms are read afresh each time, since a household pays less once tonight is seen to.
    terms = try terms_between(plan, seller, buyer, good, @market.traders[buyer.seat()].count(good))
    sale = @market.sell_one(seller.seat(), buyer.seat(), terms, today) catch refusal {
      return refusal
    }

    deal = Deal { hour, seller, buyer, good, age: sale.item.age(today), price: sale.price }
    if latest == deal { @deals[@deals.size - 1].count += 1 } else { @deals.push(deal) }
    latest = deal
  }
}

// A household takes a canoe's offer as it stands, and two canoes split the difference.
fn terms_between(plan: Plan, seller: Party, buyer: Party, good: Good, buyer_has: Size) -> Terms? {
  ask = try match seller {
    :home(home) => home.during(plan.season).ask(good)
    :canoe(paddler) => plan.canoe(paddler).ask(good)
  }

  bid = try match buyer {
    :home(home) => home.during(plan.season).bid(good, buyer_has)
    :canoe(paddler) => plan.canoe(paddler).bid(good)
  }

  Terms { good, ask, bid, pricing: pricing(seller, buyer) }
}

table pricing(seller: Party, buyer: Party) -> trade.Pricing {
  :canoe(_) | :canoe(_) => :halfway
  :canoe(_) | :home(_)  => :at_ask
  :home(_)  | _         => :at_bid
}

table cause_of(refusal: Refusal) -> Cause {
  :no_room      => :long_wait
  :sold_out     => :sold_out
  :prices_apart => :too_dear
  :no_coins     => :no_coins
}

table outcome_of_selling(refusal: Refusal) -> Outcome {
  :no_room      => :house_full
  :sold_out     => :hold_empty
  :prices_apart => :prices_apart
  :no_coins     => :house_poor
}

table outcome_of_buying(refusal: Refusal) -> Outcome {
  :no_room      => :hold_full
  :sold_out     => :house_empty
  :prices_apart => :prices_apart
  :no_coins     => :purse_empty
}
