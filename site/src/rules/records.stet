// What gets written down as a month goes by.
import ./calendar { Day, Hour }
import ./goods { Good, Price }
import ./plan { Paddler, Stop }
import ./reasons { Cause, Outcome, Refusal }
import ./town { Home }

pub type Party = home(Home) | canoe(Paddler)

// In the order of their seats in the market.
pub const all_parties: List<Party> =
  Home.all.map(home => Party.home(home)) + Paddler.all.map(paddler => Party.canoe(paddler))

pub fn Party.seat(self) -> Size {
  match self {
    :home(home) => Int(home)
    :canoe(paddler) => Home.all.size + Int(paddler)
  }
}

pub fn Party.label(self) -> Str {
  match self {
    :home(home) => home.label
    :canoe(paddler) => paddler.label
  }
}

// Items of one age that changed hands together, at `price` each.
pub data Deal {
  hour: Hour,
  seller: Party,
  buyer: Party,
  good: Good,
  age: Int,
  price: Price,
  count: Int = 1,
}

pub fn Deal.total(self) -> Int { @price * @count }

pub data Shortage { day: Day, home: Home, good: Good, count: Int, cause: Cause }
pub data Spoilage { day: Day, party: Party, count: Int }

// A good that one canoe offered to sell and the other to buy, and that she sold none of.
pub data Miss { seller: Paddler, good: Good, why: Refusal }

// `one` comes before `other` in the order of trade.
pub data Meeting { hour: Hour, one: Paddler, other: Paddler, has_deal: Bool, misses: List<Miss> }

pub fn Meeting.outcome(self) -> Outcome {
  if @has_deal { :traded } else { :no_deal }
}

// From leaving one stop to the end of the call at the next.
pub data Journey { paddler: Paddler, to: Stop, began: Hour, ended: Hour, outcome: Outcome }

pub fn Journey.is_wasted(self) -> Bool { @outcome != :traded }

expect all_parties.map(party => party.seat()) == List.filled_by(14, seat => seat)
