fn fish(day: Day) -> Item { Item { good: :fish, made_on: day } }

// The stock is out of order, and has older flour in it, so the first item is never the one to sell.
fn fishmonger() -> Trader {
  var seller = Trader(0, 10)
  for item in [Item { good: :flour, made_on: 0 }, fish(5), fish(3), fish(4)] {
    seller.store(item, 1)
  }

  seller
}

fn fish_terms(ask: Price, bid: Price, pricing: Pricing = :at_ask) -> Terms {
  Terms { good: :fish, ask: Ask { price: ask }, bid: Bid { price: bid, up_to: 9 }, pricing }
}

fn firm_terms(ask: Price, bid: Price) -> Terms {
  Terms { ..fish_terms(ask, bid), ask: Ask { price: ask, marks_down: false } }
}

test "the oldest fish goes first, keeps its age, and fetches less" {
  var seller = fishmonger(), buyer = Trader(30, 10)
  terms = fish_terms(10, 12)
  expect sell_one(edit seller, edit buyer, terms, 5) == Sale { item: fish(3), price: 6 }
  expect sell_one(edit seller, edit buyer, terms, 5) == Sale { item: fish(4), price: 8 }
  expect sell_one(edit seller, edit buyer, terms, 5) == Sale { item: fish(5), price: 10 }
  expect sell_one(edit seller, edit buyer, terms, 5) fails Refusal.sold_out
  expect buyer.items == [fish(3), fish(4), fish(5)]
  expect (seller.coins, buyer.coins) == (24, 6)
}

test "the price is the ask, the bid, or halfway with the odd coin left to the buyer" {
  for (pricing, price) in [(Pricing.at_ask, 4), (Pricing.at_bid, 9), (Pricing.halfway, 6)] {
    var seller = fishmonger(), buyer = Trader(30, 10)
    expect sell_one(edit seller, edit buyer, fish_terms(4, 9, pricing: pricing), 3).price == price
  }
}

test "an old fish that isn't marked down holds up the fresh ones behind it" {
  var seller = fishmonger(), buyer = Trader(30, 10)
  expect sell_one(edit seller, edit buyer, firm_terms(10, 12), 5) fails Refusal.held_up
}

test "a held price is to blame if even the freshest fish wouldn't fetch it" {
  var seller = fishmonger(), buyer = Trader(30, 10)

  // On day 6 the freshest is a day old, and the buyer's 12 comes to 10.
  expect sell_one(edit seller, edit buyer, firm_terms(10, 12), 6) fails Refusal.held_up
  expect sell_one(edit seller, edit buyer, firm_terms(11, 12), 6) fails Refusal.prices_apart
}

test "a price that's marked down is to blame, even if rounding would let a fresher fish go" {
  var seller = fishmonger(), buyer = Trader(30, 10)

  // At three days old, 9 and 8 come to 4 and 3. At two days, both come to 5.
  expect sell_one(edit seller, edit buyer, fish_terms(9, 8), 6) fails Refusal.prices_apart
}

test "equal limits and the exact money are enough, and a coin less is not" {
  var seller = fishmonger(), buyer = Trader(7, 10), poorer = Trader(6, 10)
  expect sell_one(edit seller, edit buyer, fish_terms(7, 6), 3) fails Refusal.prices_apart
  expect sell_one(edit seller, edit poorer, fish_terms(7, 7), 3) fails Refusal.no_coins
  expect sell_one(edit seller, edit buyer, fish_terms(7, 7), 3).price == 7
}

test "a buyer whose hold is full of something else has no room" {
  var seller = fishmonger(), buyer = Trader(30, 2)
  buyer.store(Item { good: :firewood, made_on: 0 }, 5)
  expect buyer.count(:firewood) == 2
  expect sell_one(edit seller, edit buyer, fish_terms(1, 9), 5) fails Refusal.no_room
}

test "supper takes the oldest, and says how many were lacking" {
  var home = fishmonger()
  expect home.use_up(:fish, 2) == 0
  expect home.items == [Item { good: :flour, made_on: 0 }, fish(5)]
  expect home.use_up(:fish, 3) == 2
}

test "only fish of four days or more is thrown out" {
  var home = fishmonger()
  expect home.throw_out_spoiled(8) == 2
  expect home.items == [Item { good: :flour, made_on: 0 }, fish(5)]
}

fn no_older_than(days: Size, terms: Terms) -> Terms {
  Terms { ..terms, bid: Bid { ..terms.bid, max_age: days } }
}

test "a fish of just the buyer's limit is sold, and one a day older stops the fresher ones too" {
  var seller = fishmonger(), buyer = Trader(30, 10)
  terms = fish_terms(10, 12)
  expect sell_one(edit seller, edit buyer, no_older_than(1, terms), 5) fails Refusal.too_old
  expect sell_one(edit seller, edit buyer, no_older_than(2, terms), 5)
    == Sale { item: fish(3), price: 6 }
  expect sell_one(edit seller, edit buyer, no_older_than(1, terms), 5)
    == Sale { item: fish(4), price: 8 }
}

test "age is blamed after what's kept back, and before the price or the money" {
  var seller = fishmonger(), buyer = Trader(0, 10)
  keeping = Terms { ..fish_terms(5, 5), ask: Ask { price: 5, keeps: 3 } }
  expect sell_one(edit seller, edit buyer, no_older_than(0, keeping), 5) fails Refusal.kept_back
  for terms in [firm_terms(10, 12), fish_terms(20, 1), fish_terms(5, 5)] {
    expect sell_one(edit seller, edit buyer, no_older_than(0, terms), 5) fails Refusal.too_old
  }
}
