// Where the town's coins are, by the kind of work that their holders do.
import ./market { Market }
import ./records { Party, all_parties }
import ./starter
import ./trade { Trader }

pub table Pool | label: Str {
  buyers       | "Houses that only buy"
  fishers      | "Fishers"
  woodcutters  | "Woodcutters"
  millers      | "Millers"
  canoes       | "Canoe traders"
}

fn pool_of(party: Party) -> Pool {
  :home(home) = party else return :canoes
  match home.makes else return :buyers {
    :fish => :fishers
    :firewood => :woodcutters
    :flour => :millers
  }
}

pub fn Pool.coins(self, market: Market) -> Int {
  all_parties.sum(party => if pool_of(party) == self {
    market.traders[party.seat()].coins
  } else {
    0
  })
}

test "every coin is in just one pool" {
  market = Market(starter.starter_plan(:calm).opening())
  expect Pool.all.map(pool => pool.coins(market)) == [3350, 240, 240, 240, 232]
  expect Pool.all.sum(pool => pool.coins(market)) == market.coins
}

test "each purse goes in the pool for its holder's work" {
  // No two sets of these purses have the same sum.
  market = Market(List.filled_by(all_parties.size, seat => Trader(1 << seat, 0)))
  expect Pool.all.map(pool => pool.coins(market))
    == [64 + 128 + 256, 1 + 2, 4 + 8, 16 + 32, 31 * 512]
}
