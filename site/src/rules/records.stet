// What gets written down as a month goes by.
import ./calendar { Day, Hour }
import ./goods { Good, Price }
import ./plan { Paddler, Stop }
import ./town { Home }

pub type Party = home(Home) | canoe(Paddler)

// In the order of their seats in the market.
pub const all_parties: List<Party> =
  Home.all.map(home => Party.home(home)) + Paddler.all.map(paddler => Party.canoe(paddler))

pub fn Party.seat(self) -> Size {
  match self {
    :home(home) => Int(home)
    :canoe(paddler) => Home.all.size + Int(paddler)
  }
}

pub fn Party.label(self) -> Str {
  match self {
    :home(home) => home.label
    :canoe(paddler) => paddler.label
  }
}

// Items of one age that changed hands together, at `price` each.
pub data Deal {
  hour: Hour,
  seller: Party,
  buyer: Party,
  good: Good,
  age: Int,
  price: Price,
  count: Int = 1,
}

pub fn Deal.total(self) -> Int { @price * @count }

// Why a household went short, going by the last canoe that called with an offer to sell.
pub table Cause | label: Str {
  no_seller     | "No canoe has called to sell it"
  sold_out      | "The canoe had run out"
  held_up       | "An old fish held up the fresher ones"
  too_dear      | "The price was too high"
  no_coins      | "The household had no money"
  spoiled       | "Their fish spoiled before it was eaten"
  long_wait     | "Calls are too far apart"
}

pub data Shortage { day: Day, home: Home, good: Good, count: Int, cause: Cause }
pub data Spoilage { day: Day, party: Party, count: Int }

// How an hour or a journey went for a canoe. Where several apply, the earliest says the most.
pub table Outcome | label: Str {
  traded          | "She traded"
  purse_empty     | "She had no money to buy"
  house_poor      | "The household had no money"
  too_old         | "The fish were too old for the buyer"
  held_up         | "An old fish held up the fresher ones"
  prices_apart    | "The prices didn't meet"
  hold_empty      | "She had run out of what they wanted"
  house_empty     | "The household had none to spare"
  hold_full       | "She had no room for more"
  has_enough      | "She had all that she was told to buy"
  house_full      | "The household had enough"
  no_offer        | "She has no offer that suits them"
  no_deal         | "The canoes she met had no deal for her"
  met_nobody      | "She met no other canoe"
}

pub fn Outcome.or_better(self, other: Outcome) -> Outcome {
  if Int(other) < Int(self) { other } else { self }
}

// Why one canoe didn't sell a good to another. Where several apply, it's the earliest.
pub table Hitch | label: Str {
  other_way     | "It went the other way"
  hold_full     | "The buyer's hold was full"
  has_enough    | "The buyer had all that she was told to buy"
  had_none      | "The seller had none"
  kept_back     | "The seller was keeping it back"
  too_old       | "The fish were too old for the buyer"
  held_up       | "An old fish held up the fresher ones"
  prices_apart  | "The prices didn't meet"
  no_coins      | "The buyer had no money"
}

// A good that one canoe offered to sell and the other to buy, and that she sold none of.
pub data Miss { seller: Paddler, good: Good, why: Hitch }

// `one` comes before `other` in the order of trade.
pub data Meeting { hour: Hour, one: Paddler, other: Paddler, has_deal: Bool, misses: List<Miss> }

pub fn Meeting.outcome(self) -> Outcome {
  if @has_deal { :traded } else { :no_deal }
}

// From leaving one stop to the end of the call at the next.
pub data Journey { paddler: Paddler, to: Stop, began: Hour, ended: Hour, outcome: Outcome }

pub fn Journey.is_wasted(self) -> Bool { @outcome != :traded }

expect all_parties.map(party => party.seat()) == List.filled_by(14, seat => seat)
