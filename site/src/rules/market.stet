// Every trader in town, each in a numbered seat. Whatever is done to them, the coins add up.
import ./calendar { Day }
import ./goods { Good, Item }
import ./trade { Sale, Terms, Trader }

pub type Market { pub readonly traders: List<Trader>, pub readonly coins: Int }
  claim @traders.sum(trader => trader.coins) == @coins

pub fn Market.new(take traders: List<Trader>) -> Market {
  Market { coins: traders.sum(trader => trader.coins), traders }
}

pub fn Market.sell_one(edit self, seller: Size, buyer: Size, terms: Terms, today: Day) -> Sale {
  require seller != buyer
  claim @coins == old @coins and @traders.size == old @traders.size
  claim if fails { identical(self, old self) }
  claim if succeeds {
    trade.is_fair(result, terms, today, old @traders[seller], old @traders[buyer])
      and trade.is_handed_over(
        result,
        old @traders[seller],
        old @traders[buyer],
        @traders[seller],
        @traders[buyer],
      )
  }

  // Nobody else is touched.
  claim every seat, trader in old @traders {
    seat == seller or seat == buyer or @traders[seat] == trader
  }

  @traders.edit_two(seller, buyer, (from, to) => trade.sell_one(edit from, edit to, terms, today))
}

pub fn Market.store(edit self, seat: Size, item: Item, count: Size) {
  claim @coins == old @coins

  @traders[seat].store(item, count)
}

// Returns how many were lacking.
pub fn Market.use_up(edit self, seat: Size, good: Good, count: Size) -> Size {
  claim @coins == old @coins

  @traders[seat].use_up(good, count)
}

// Returns how many fish were thrown out.
pub fn Market.throw_out_spoiled(edit self, seat: Size, today: Day) -> Size {
  claim @coins == old @coins

  @traders[seat].throw_out_spoiled(today)
}

test "a sale moves coins between two seats, and leaves the third alone" {
  var market = Market([Trader(5, 4), Trader(7, 4), Trader(11, 4)])
  market.store(2, Item { good: :flour, made_on: 0 }, 1)
  terms = Terms {
    good: :flour,
    ask: trade.Ask { price: 3 },
    bid: trade.Bid { price: 4, up_to: 1 },
    pricing: :at_ask,
  }

  _ = market.sell_one(2, 0, terms, 0)
  expect market.traders.map(trader => trader.coins) == [2, 7, 14]
  expect market.traders.map(trader => trader.count(:flour)) == [1, 0, 0]
  expect market.coins == 23
}
