// What happens when a canoe calls at a house, or meets another canoe. It reports what stopped each
// sale, and leaves the explaining to reasons.stet and blame.stet.
import ./calendar { Hour, day_of }
import ./goods { Good }
import ./market { Market }
import ./plan { Facing, Paddler, Plan }
import ./promises { Session, can_sell, is_between, is_fair_deal, is_seated }
import ./reasons { Refusal }
import ./records { Call, Deal, Meeting, Miss, Party }
import ./town { Home }
import ./trade { Terms }

part proofs/dealing

// The market, with a note of everything that has been sold in it this hour.
pub type Trading {
  pub market: Market,
  pub readonly deals: List<Deal> = [],
  // The market before the first deal, and after each one.
  pub readonly trail: ProofOnly<List<Market>>,
}

pub fn Trading.new(take market: Market) -> Trading {
  Trading { trail: proof_only([market]), market }
}

// Turns to a clean page, for the next hour's deals.
pub fn Trading.begin_hour(edit self) {
  @deals.clear()
  @trail = proof_only([@market])
}

pub spec fn Trading.session(self) -> Session { Session { deals: @deals, markets: @trail } }

// This hour's deals were fair, and nothing else has changed the market since it began.
pub spec fn Trading.is_in_order(self, plan: Plan, hour: Hour) -> Bool {
  is_seated(@market)
    and @trail.size > 0
    and @session().is_fair(plan, hour, @trail[0], @market)
    and @session().is_one_way()
}

// Any deals since then have been between these two, and what was settled then still is.
pub spec fn Trading.has_added(
  self,
  earlier: Trading,
  plan: Plan,
  hour: Hour,
  one: Party,
  other: Party,
) -> Bool {
  (every deal in @deals { earlier.deals.has(deal) or is_between(deal, one, other) })
    and every first: Party {
      every second: Party {
        if earlier.session().has_settled(plan, hour, first, second) {
          @session().has_settled(plan, hour, first, second)
        }
      }
    }
}

// One sale can make another possible, so a call goes round until a whole round makes none.
pub fn Trading.call(edit self, plan: Plan, paddler: Paddler, home: Home, hour: Hour) -> Call {
  proved require @is_in_order(plan, hour) and @session().finishes_business(plan, hour)
  claim @has_added(old self, plan, hour, :canoe(paddler), :home(home))
  claim (result.selling[Int(Good.fish)] is not none)
    == (promises.sells(plan, :canoe(paddler), :home(home), :fish)
      and promises.buys(plan, :canoe(paddler), :home(home), :fish))
  claim @session().finishes_business(plan, hour)
  claim @session().has_settled(plan, hour, :canoe(paddler), :home(home))
  claim @session().leaves_no_sale(plan, hour, @market, :canoe(paddler), :home(home))
  claim @is_in_order(plan, hour) and identical(@trail[0], old @trail[0])
  claim @market.coins == old @market.coins

  deals_before = @deals.size
  loop {
    deals_so_far = @deals.size
    last_round = @round_of_call(plan, paddler, home, hour)
    if @deals.size == deals_so_far {
      proof business_is_finished(old self, self, plan, hour, :canoe(paddler), :home(home))
      return Call { ..last_round, has_deal: @deals.size > deals_before }
    }
  }
}

// A canoe sells first, which gives her the coins and the room to buy.
fn Trading.round_of_call(edit self, plan: Plan, paddler: Paddler, home: Home, hour: Hour) -> Call {
  proved require @is_in_order(plan, hour)
  claim @goes_on_from(old self, plan, hour, :canoe(paddler), :home(home))
  claim (result.selling[Int(Good.fish)] is not none)
    == (promises.sells(plan, :canoe(paddler), :home(home), :fish)
      and promises.buys(plan, :canoe(paddler), :home(home), :fish))
  claim if @deals.size == old @deals.size {
    @session().leaves_no_sale(plan, hour, @market, :canoe(paddler), :home(home))
  }

  var call = Call {}
  for good in Good.all {
    call.selling[Int(good)] = @sell_all(plan, :canoe(paddler), :home(home), good, hour)
  }

  for good in Good.all {
    call.buying[Int(good)] = @sell_all(plan, :home(home), :canoe(paddler), good, hour)
  }

  call
}

// A meeting goes round until a whole round makes no sale, as a call does.
pub fn Trading.meet(edit self, plan: Plan, one: Paddler, other: Paddler, hour: Hour) -> Meeting {
  proved require @is_in_order(plan, hour) and @session().finishes_business(plan, hour)
  claim (result.hour, result.one, result.other) == (hour, one, other)
  claim @has_added(old self, plan, hour, :canoe(one), :canoe(other))
  claim @session().finishes_business(plan, hour)
  claim @session().has_settled(plan, hour, :canoe(one), :canoe(other))
  claim @session().leaves_no_sale(plan, hour, @market, :canoe(one), :canoe(other))
  claim @is_in_order(plan, hour) and identical(@trail[0], old @trail[0])
  claim @market.coins == old @market.coins

  deals_before = @deals.size
  loop {
    deals_so_far = @deals.size
    misses = @round_of_meeting(plan, one, other, hour)
    if @deals.size == deals_so_far {
      proof business_is_finished(old self, self, plan, hour, :canoe(one), :canoe(other))
      return Meeting { hour, one, other, has_deal: @deals.size > deals_before, misses }
    }
  }
}

fn Trading.round_of_meeting(
  edit self,
  plan: Plan,
  one: Paddler,
  other: Paddler,
  hour: Hour,
) -> List<Miss> {
  proved require @is_in_order(plan, hour)
  claim @goes_on_from(old self, plan, hour, :canoe(one), :canoe(other))
  claim if @deals.size == old @deals.size {
    @session().leaves_no_sale(plan, hour, @market, :canoe(one), :canoe(other))
  }

  var misses = List<Miss>()
  for done, good in Good.all {
    invariant @deals.size > old @deals.size
      or (@cannot_sell_first(done, plan, hour, :canoe(one), :canoe(other))
        and @cannot_sell_first(done, plan, hour, :canoe(other), :canoe(one)))

    if @offer(plan, one, other, good, hour) is some(miss) { misses.push(miss) }
    if @offer(plan, other, one, good, hour) is some(miss) { misses.push(miss) }
  }

  misses
}

// A good goes only the way that it first went, so that it's never sold straight back. The result
// says why, if their offers match and she has sold none of it at this meeting.
fn Trading.offer(
  edit self,
  plan: Plan,
  seller: Paddler,
  buyer: Paddler,
  good: Good,
  hour: Hour,
) -> Miss? {
  proved require @is_in_order(plan, hour)
  claim @goes_on_from(old self, plan, hour, :canoe(seller), :canoe(buyer))
  claim @session().would_undo(:canoe(seller), :canoe(buyer), good)
    or not can_sell(plan, hour, @market, :canoe(seller), :canoe(buyer), good)

  if @has_sold(buyer, seller, good) {
    if not plan.offers_match(seller, buyer, good) { return none }
    return Miss { seller, good, why: :other_way }
  }

  refusal = try @sell_all(plan, :canoe(seller), :canoe(buyer), good, hour)
  if @has_sold(seller, buyer, good) { none } else { Miss { seller, good, why: refusal } }
}

// Two canoes meet at most once an hour, so this hour's deals between them are this meeting's.
fn Trading.has_sold(self, seller: Paddler, buyer: Paddler, good: Good) -> Bool {
  @deals.any(it => it.seller == :canoe(seller) and it.buyer == :canoe(buyer) and it.good == good)
}

// Sells one item after another, and returns what stopped it, or none if either side has no offer.
fn Trading.sell_all(
  edit self,
  plan: Plan,
  seller: Party,
  buyer: Party,
  good: Good,
  hour: Hour,
) -> Refusal? {
  proved require @is_in_order(plan, hour) and not @session().would_undo(seller, buyer, good)
  claim @goes_on_from(old self, plan, hour, seller, buyer)
  claim not can_sell(plan, hour, @market, seller, buyer, good)
  claim (result is not none)
    == (promises.sells(plan, seller, buyer, good) and promises.buys(plan, seller, buyer, good))

  var latest: Deal? = none
  loop {
    invariant @is_in_order(plan, hour)
    invariant every i in 0..old @deals.size { @deals[i] == old @deals[i] }
    invariant every i in old @deals.size..@deals.size {
      (@deals[i].seller, @deals[i].buyer, @deals[i].good) == (seller, buyer, good)
    }

    invariant if latest is some(deal) {
      @deals.size > old @deals.size and deal == Deal { ..@deals[@deals.size - 1], count: 1 }
    }

    deal =
      try (sell_one(edit @market, plan, seller, buyer, good, hour) catch refusal { return refusal })
    if latest == deal {
      proof deals_merge(
        plan,
        @deals[@deals.size - 1],
        deal,
        @trail[@deals.size - 1],
        @trail[@deals.size],
        @market,
      )
      @deals[@deals.size - 1].count += 1
    } else {
      @deals.push(deal)
    }

    @trail = proof_only(@trail[..@deals.size] + [@market])
    latest = deal
  }
}

// Returns none if either side has no offer, and fails if the sale is refused.
fn sell_one(
  edit market: Market,
  plan: Plan,
  seller: Party,
  buyer: Party,
  good: Good,
  hour: Hour,
) -> Deal? {
  proved require is_seated(market)
  claim market.coins == old market.coins and is_seated(market)
  claim if succeeds and result is some(deal) {
    (deal.hour, deal.seller, deal.buyer, deal.good, deal.count) == (hour, seller, buyer, good, 1)
      and is_fair_deal(plan, deal, old market, market)
  } else {
    identical(market, old market) and not can_sell(plan, hour, market, seller, buyer, good)
  }

  claim (succeeds and result is none)
    != (promises.sells(plan, seller, buyer, good) and promises.buys(plan, seller, buyer, good))

  // The terms are read afresh each time, since a household pays less once tonight is seen to.
  terms = try terms_between(plan, seller, buyer, good, market.traders[buyer.seat()].count(good))
  today = day_of(hour)
  sale = market.sell_one(seller.seat(), buyer.seat(), terms, today)
  Deal { hour, seller, buyer, good, age: sale.item.age(today), price: sale.price }
}

// A household takes a canoe's offer as it stands, and two canoes split the difference.
fn terms_between(plan: Plan, seller: Party, buyer: Party, good: Good, buyer_has: Size) -> Terms? {
  claim (result is not none)
    == (promises.sells(plan, seller, buyer, good) and promises.buys(plan, seller, buyer, good))
  claim if result is some(terms) { are_their_terms(terms, plan, seller, buyer, good, buyer_has) }

  ask = try match seller {
    :home(home) => home.during(plan.season).ask(good)
    :canoe(paddler) => plan.canoe(paddler).ask(good, facing(buyer))
  }

  bid = try match buyer {
    :home(home) => home.during(plan.season).bid(good, buyer_has)
    :canoe(paddler) => plan.canoe(paddler).bid(good, facing(seller))
  }

  Terms { good, ask, bid, pricing: pricing(seller, buyer) }
}

fn facing(other: Party) -> Facing {
  if other is :home(_) { :houses } else { :canoes }
}

table pricing(seller: Party, buyer: Party) -> trade.Pricing {
  :canoe(_) | :canoe(_) => :halfway
  :canoe(_) | :home(_)  => :at_ask
  :home(_)  | _         => :at_bid
}
