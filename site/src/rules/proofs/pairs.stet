// The steps by which pairs.stet's claims are proved. Every row that there could be has a number, in
// the order that the rows are made, and each deal between canoes belongs in just one of them.
part of pairs

// A pair has six rows, which are each good's two ways.
spec fn first_row(one: Int, other: Int) -> Int { (one * 5 + other) * 6 }

spec fn row_for(seller: Paddler, buyer: Paddler, good: Good) -> Int {
  (from, to) = (Int(seller), Int(buyer))
  2 * Int(good) + if from < to { first_row(from, to) } else { first_row(to, from) + 1 }
}

spec fn row_of(deal: Deal) -> Int {
  if deal.seller is :canoe(seller) and deal.buyer is :canoe(buyer) {
    row_for(seller, buyer, deal.good)
  } else {
    -1
  }
}

spec fn items_in(deals: [Deal], from: Int, to: Int) -> Int {
  deals.sum(deal => if from <= row_of(deal) < to { deal.count } else { 0 })
}

spec fn coins_in(deals: [Deal], from: Int, to: Int) -> Int {
  deals.sum(deal => if from <= row_of(deal) < to { deal.price * deal.count } else { 0 })
}

proof fn rows_join(deals: [Deal], from: Int, middle: Int, to: Int) {
  require from <= middle <= to
  claim items_in(deals, from, to) == items_in(deals, from, middle) + items_in(deals, middle, to)
  claim coins_in(deals, from, to) == coins_in(deals, from, middle) + coins_in(deals, middle, to)
}

proof fn rows_are_empty(deals: [Deal], from: Int, to: Int) {
  require every deal in deals { not (from <= row_of(deal) < to) }
  claim items_in(deals, from, to) == 0 and coins_in(deals, from, to) == 0
}

spec fn exchanges_hold(found: [Exchange], deals: [Deal], from: Int, to: Int) -> Bool {
  found.sum(it => it.items) == items_in(deals, from, to)
    and found.sum(it => it.coins) == coins_in(deals, from, to)
}

spec fn pairs_hold(found: [Pair], deals: [Deal], to: Int) -> Bool {
  found.sum(pair => pair.exchanges.sum(it => it.items)) == items_in(deals, 0, to)
    and found.sum(pair => pair.exchanges.sum(it => it.coins)) == coins_in(deals, 0, to)
}

spec fn was_offered(plan: Plan, deal: Deal) -> Bool {
  deal.seller is :canoe(seller)
    and deal.buyer is :canoe(buyer)
    and plan.offers_match(seller, buyer, deal.good)
}
