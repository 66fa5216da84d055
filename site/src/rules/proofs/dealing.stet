// The steps by which dealing.stet's claims are proved.
part of dealing

spec fn are_their_terms(
  terms: Terms,
  plan: Plan,
  seller: Party,
  buyer: Party,
  good: Good,
  buyer_has: Int,
) -> Bool {
  terms.good == good
    and terms.pricing == pricing(seller, buyer)
    and terms.ask.keeps == promises.eats(seller, good, plan.season)
    and terms.bid.up_to == promises.wants(plan, buyer, good)
    and every age: Int {
      terms.least(age) == promises.least(plan, seller, good, age)
        and terms.most(age) == promises.most(plan, buyer, good, age, buyer_has)
    }
}

// One more sale of the same kind makes a fair deal one larger.
proof fn deals_merge(
  plan: Plan,
  deal: Deal,
  next: Deal,
  before: Market,
  between: Market,
  after: Market,
) {
  require is_fair_deal(plan, deal, before, between), is_fair_deal(plan, next, between, after)
  require next == Deal { ..deal, count: 1 }, deal.count < Int.max_value()
  claim is_fair_deal(plan, Deal { ..deal, count: deal.count + 1 }, before, after)

  merged = Deal { ..deal, count: deal.count + 1 }
  prove promises.is_carried_out(deal, before, between)
    and promises.is_carried_out(next, between, after)
  prove promises.is_carried_out(merged, before, after)
  (seller, buyer) = (deal.seller.seat(), deal.buyer.seat())
  count_is_made_by_the_end(between.traders[buyer], deal.good)
}

proof fn count_is_made_by_the_end(trader: trade.Trader, good: Good) {
  claim trader.count(good) == trader.made_by(good, calendar.days_a_month)
}
