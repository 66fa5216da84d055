// The steps by which dealing.stet's claims are proved.
part of dealing

spec fn are_their_terms(
  terms: Terms,
  plan: Plan,
  seller: Party,
  buyer: Party,
  good: Good,
  buyer_has: Int,
) -> Bool {
  terms.good == good
    and terms.pricing == pricing(seller, buyer)
    and terms.ask.keeps == promises.keeps(plan, seller, buyer, good)
    and terms.bid.up_to == promises.wants(plan, seller, buyer, good)
    and every age: Int {
      terms.least(age) == promises.least(plan, seller, buyer, good, age)
        and terms.most(age) == promises.most(plan, seller, buyer, good, age, buyer_has)
        and terms.bid.takes_age(age) == promises.takes_age(plan, buyer, good, age)
    }
}

// One more sale of the same kind makes a fair deal one larger.
proof fn deals_merge(
  plan: Plan,
  deal: Deal,
  next: Deal,
  before: Market,
  between: Market,
  after: Market,
) {
  require is_fair_deal(plan, deal, before, between), is_fair_deal(plan, next, between, after)
  require next == Deal { ..deal, count: 1 }, deal.count < Int.max_value()
  claim is_fair_deal(plan, Deal { ..deal, count: deal.count + 1 }, before, after)

  merged = Deal { ..deal, count: deal.count + 1 }
  prove promises.is_carried_out(deal, before, between)
    and promises.is_carried_out(next, between, after)
  prove promises.is_carried_out(merged, before, after)
  (seller, buyer) = (deal.seller.seat(), deal.buyer.seat())
  count_is_made_by_the_end(between.traders[buyer], deal.good)
}

proof fn count_is_made_by_the_end(trader: trade.Trader, good: Good) {
  claim trader.count(good) == trader.made_by(good, calendar.days_a_month)
}

// The earlier deals and markets stand, and any deals since have been fair ones between these two.
spec fn Trading.goes_on_from(
  self,
  earlier: Trading,
  plan: Plan,
  hour: Hour,
  one: Party,
  other: Party,
) -> Bool {
  @is_in_order(plan, hour)
    and @market.coins == earlier.market.coins
    and earlier.deals.size <= @deals.size
    and earlier.trail.size == earlier.deals.size + 1
    and (@deals.size > earlier.deals.size or identical(@market, earlier.market))
    and (every i in 0..earlier.deals.size { @deals[i] == earlier.deals[i] })
    and (every i in 0..=earlier.deals.size { identical(@trail[i], earlier.trail[i]) })
    and every i in earlier.deals.size..@deals.size { is_between(@deals[i], one, other) }
}

// None of the first `count` goods can be sold, unless it has gone the other way.
spec fn Trading.cannot_sell_first(
  self,
  count: Int,
  plan: Plan,
  hour: Hour,
  seller: Party,
  buyer: Party,
) -> Bool {
  every good: Good {
    Int(good) >= count
      or @session().would_undo(seller, buyer, good)
      or not can_sell(plan, hour, @market, seller, buyer, good)
  }
}

// A call or a meeting that leaves no sale unmade keeps the hour's earlier ones as they were.
proof fn business_is_finished(
  before: Trading,
  after: Trading,
  plan: Plan,
  hour: Hour,
  one: Party,
  other: Party,
) {
  require before.session().finishes_business(plan, hour)
  require after.goes_on_from(before, plan, hour, one, other)
  require after.session().leaves_no_sale(plan, hour, after.market, one, other)
  claim after.session().finishes_business(plan, hour)
  claim after.session().has_settled(plan, hour, one, other)
  claim after.has_added(before, plan, hour, one, other)
}
