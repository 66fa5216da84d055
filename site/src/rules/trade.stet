// A trader's purse and stock, and the one function that moves coins from one trader to another.
// Households and canoes are both traders.
import ./calendar { Day }
import ./goods { Good, Item, Price, fish_life, worth }
import ./reasons { Refusal }

pub type Trader {
  pub readonly coins: Int,
  pub readonly capacity: Size,
  pub readonly items: List<Item>,
}
  claim @coins >= 0
  claim @items.size <= @capacity

pub fn Trader.new(coins: Size, capacity: Size) -> Trader { Trader { coins, capacity, items: [] } }

pub fn Trader.count(self, good: Good) -> Size { @items.count(item => item.good == good) }

// How many of a good were made on this day or before it. Knowing that for every day is knowing the
// date of every item, so this is how claims follow a stock.
pub spec fn Trader.made_by(self, good: Good, day: Int) -> Int {
  @items.count(item => item.good == good and item.made_on <= day)
}

// The `gone` oldest items of this good have left the stock, and the rest have kept their dates.
pub spec fn has_lost_oldest(before: Trader, after: Trader, good: Good, gone: Int) -> Bool {
  every day: Day {
    after.made_by(good, day) == max(0, before.made_by(good, day) - gone)
  }
}

// `count` items of this good and date have joined the stock, and nothing else in it has changed.
pub spec fn has_gained(before: Trader, after: Trader, good: Good, date: Int, count: Int) -> Bool {
  every it: Good {
    every day: Day {
      added = if it == good and date <= day { count } else { 0 }
      after.made_by(it, day) == before.made_by(it, day) + added
    }
  }
}

// Where the oldest item of this good is in the stock.
fn Trader.find_oldest(self, good: Good) -> Size? {
  claim (result is none) == (@count(good) == 0)
  claim if result is some(at) {
    at < @items.size and @items[at].good == good and is_oldest(@items[at], @items)
  }

  var oldest: Size? = none
  for at, item in @items {
    if item.good != good { continue }
    if oldest is some(best) and @items[best].made_on <= item.made_on { continue }
    oldest = at
  }

  oldest
}

pub spec fn is_oldest(item: Item, stock: [Item]) -> Bool {
  every other in stock { other.good != item.good or item.made_on <= other.made_on }
}

// Adds newly made goods, as many of them as there's room for.
pub fn Trader.store(edit self, item: Item, count: Size) {
  claim @coins == old @coins and @capacity == old @capacity
  claim @items.size == min(old @items.size + count, @capacity)
  claim has_gained(old self, self, item.good, item.made_on, @items.size - old @items.size)

  @items.grow_by(min(count, @capacity - @items.size), item)
}

// Uses up goods, oldest first, and returns how many were lacking.
pub fn Trader.use_up(edit self, good: Good, count: Size) -> Size {
  claim @coins == old @coins and @capacity == old @capacity
  claim result == max(0, count - old @count(good))
  claim every it: Good {
    has_lost_oldest(old self, self, it, if it == good { count } else { 0 })
  }

  for used in 0..count {
    at = @find_oldest(good) else return count - used
    _ = @items.remove(at)
  }

  0
}

// Returns how many fish were thrown out.
pub fn Trader.throw_out_spoiled(edit self, today: Day) -> Size {
  claim @coins == old @coins and @capacity == old @capacity
  claim @items == (old @items).filter(item => not item.is_spoiled(today))
  claim result == old @made_by(:fish, today - fish_life)
  claim every it: Good {
    has_lost_oldest(old self, self, it, if it == :fish { result } else { 0 })
  }

  before = @items.size
  @items.retain(item => not item.is_spoiled(today))
  before - @items.size
}

// The least that a seller takes for fresh goods, and how many they won't part with.
pub data Ask { price: Price, marks_down: Bool = true, keeps: Size = 0 }

// The most that a buyer pays for fresh goods, how many they want to have in all, and any limit on
// how many days old those may be.
pub data Bid { price: Price, up_to: Size, max_age: Size? = none }

pub fn Bid.takes_age(self, age: Int) -> Bool {
  days = @max_age else return true
  age <= days
}

// Where the price falls, between the two limits.
pub type Pricing = at_ask | at_bid | halfway

pub data Terms { good: Good, ask: Ask, bid: Bid, pricing: Pricing }

pub fn Terms.least(self, age: Int) -> Price {
  if @ask.marks_down { worth(@ask.price, @good, age) } else { @ask.price }
}

pub fn Terms.most(self, age: Int) -> Price { worth(@bid.price, @good, age) }

fn Terms.allows(self, age: Int) -> Bool { @least(age) <= @most(age) }

fn Terms.price(self, age: Int) -> Price {
  match @pricing {
    :at_ask => @least(age)
    :at_bid => @most(age)
    :halfway => (@least(age) + @most(age)) / 2
  }
}

pub data Sale { item: Item, price: Price }

// Sells one item, or fails with the reason and changes nothing.
pub fn sell_one(edit seller: Trader, edit buyer: Trader, terms: Terms, today: Day) -> Sale {
  claim if fails {
    identical(seller, old seller) and identical(buyer, old buyer)
  }

  claim if succeeds { is_fair(result, terms, today, old seller, old buyer) }
  claim if succeeds { is_handed_over(result, old seller, old buyer, seller, buyer) }
  claim succeeds == can_trade(terms, today, old seller, old buyer)

  // A buyer is said to have no room only when there's none, for any good.
  claim (fails Refusal.no_room) == (old buyer.items.size == old buyer.capacity)

  // A seller is said to have none only when that's so, and to keep it back only if she has some.
  claim if fails Refusal.sold_out { old seller.count(terms.good) == 0 }
  claim if fails Refusal.kept_back { 0 < old seller.count(terms.good) <= terms.ask.keeps }

  // Age is blamed only when the seller has one that's over the buyer's limit.
  claim if fails Refusal.too_old {
    terms.bid.max_age is some(days)
      and any item in old seller.items { item.good == terms.good and item.age(today) > days }
  }

  // A price that's held is blamed only when the buyer wouldn't pay it for anything in the stock.
  claim if fails Refusal.prices_apart and not terms.ask.marks_down {
    every item in old seller.items {
      item.good != terms.good or terms.most(item.age(today)) < terms.ask.price
    }
  }

  // An old fish is blamed only when the price is held, and the buyer would pay it for a fresher
  // one.
  claim if fails Refusal.held_up {
    terms.good == :fish and not terms.ask.marks_down and any item in old seller.items {
      item.good == :fish
        and terms.ask.price <= terms.most(item.age(today))
        and not is_oldest(item, old seller.items)
    }
  }

  // Whatever the terms, nobody is charged above their limit, and no coin is made or lost.
  claim old buyer.coins - buyer.coins <= terms.bid.price
  claim seller.coins + buyer.coins == old seller.coins + old buyer.coins

  // Nothing is given away, and only an aging fish that's marked down goes below the asking price.
  claim if succeeds { seller.coins > old seller.coins }
  claim if succeeds and seller.coins - old seller.coins < terms.ask.price {
    terms.good == :fish and terms.ask.marks_down and result.item.made_on < today
  }

  good = terms.good
  if buyer.items.size == buyer.capacity { fail Refusal.no_room }
  if buyer.count(good) >= terms.bid.up_to { fail Refusal.has_enough }
  in_stock = seller.count(good)
  if in_stock == 0 { fail Refusal.sold_out }
  if in_stock <= terms.ask.keeps { fail Refusal.kept_back }
  at = seller.find_oldest(good) else panic("a seller with stock has an oldest item")
  age = seller.items[at].age(today)

  // The oldest has to go first, so the buyer can't reach past it for a fresher one.
  if not terms.bid.takes_age(age) { fail Refusal.too_old }
  if not terms.allows(age) {
    could_sell_another = seller.items.any(it => it.good == good and terms.allows(it.age(today)))
    fail if could_sell_another and not terms.ask.marks_down {
      Refusal.held_up
    } else {
      Refusal.prices_apart
    }
  }

  price = terms.price(age)
  if buyer.coins < price { fail Refusal.no_coins }

  item = seller.items.remove(at)
  buyer.items.push(item)
  buyer.coins -= price
  seller.coins += price
  Sale { item, price }
}

// The price suits both sides, the buyer has the money and the room, and the item is the oldest but
// not too old.
pub spec fn is_fair(sale: Sale, terms: Terms, today: Day, seller: Trader, buyer: Trader) -> Bool {
  age = sale.item.age(today)
  terms.least(age) <= sale.price <= terms.most(age)
    and terms.bid.takes_age(age)
    and sale.price <= buyer.coins
    and buyer.items.size < buyer.capacity
    and buyer.count(terms.good) < terms.bid.up_to
    and seller.count(terms.good) > terms.ask.keeps
    and sale.item.good == terms.good
    and is_oldest(sale.item, seller.items)
}

// The very same item changes hands, with its date, and the price goes the other way.
pub spec fn is_handed_over(
  sale: Sale,
  seller: Trader,
  buyer: Trader,
  seller_after: Trader,
  buyer_after: Trader,
) -> Bool {
  is_permutation(seller.items, seller_after.items + [sale.item])
    and buyer_after.items == buyer.items + [sale.item]
    and has_gained(seller_after, seller, sale.item.good, sale.item.made_on, 1)
    and has_gained(buyer, buyer_after, sale.item.good, sale.item.made_on, 1)
    and seller_after.coins == seller.coins + sale.price
    and buyer_after.coins == buyer.coins - sale.price
    and (seller_after.capacity, buyer_after.capacity) == (seller.capacity, buyer.capacity)
}

// Some item could be sold fairly. Claiming this rules out a trader who just refuses everything.
pub spec fn can_trade(terms: Terms, today: Day, seller: Trader, buyer: Trader) -> Bool {
  any item in seller.items {
    is_fair(Sale { item, price: terms.price(item.age(today)) }, terms, today, seller, buyer)
  }
}
