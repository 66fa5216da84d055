// What gets written down as a month goes by.
import ./calendar { Day, Hour }
import ./goods { Good, Price }
import ./plan { Paddler, Stop }
import ./reasons { Cause, Outcome, Refusal }
import ./town { Home }

pub type Party = home(Home) | canoe(Paddler)

// In the order of their seats in the market.
pub const all_parties: List<Party> =
  Home.all.map(home => Party.home(home)) + Paddler.all.map(paddler => Party.canoe(paddler))

pub fn Party.seat(self) -> Size {
  match self {
    :home(home) => Int(home)
    :canoe(paddler) => Home.all.size + Int(paddler)
  }
}

pub fn Party.label(self) -> Str {
  match self {
    :home(home) => home.label
    :canoe(paddler) => paddler.label
  }
}

// Items of one age that changed hands together, at `price` each.
pub data Deal {
  hour: Hour,
  seller: Party,
  buyer: Party,
  good: Good,
  age: Int,
  price: Price,
  count: Int = 1,
}

pub fn Deal.total(self) -> Int { @price * @count }

// What a household went without at supper. With its day and its cause, that makes a shortage.
pub data Lack { home: Home, good: Good, count: Int }

pub data Shortage { day: Day, home: Home, good: Good, count: Int, cause: Cause }
pub data Spoilage { day: Day, party: Party, count: Int }

// A canoe's call at a house. For each good, it has what stopped her selling and buying in the
// call's last round, or none if either side had no such offer.
pub data Call {
  has_deal: Bool = false,
  selling: [Refusal?; 3] = [none; 3],
  buying: [Refusal?; 3] = [none; 3],
}

// If she made no deal, this is the most telling of the things that stopped her.
pub fn Call.outcome(self) -> Outcome {
  if @has_deal { return :traded }
  var outcome = Outcome.no_offer
  for good in Good.all {
    if @selling[Int(good)] is some(refusal) { outcome = outcome.or_better(refusal.when_selling) }
    if @buying[Int(good)] is some(refusal) { outcome = outcome.or_better(refusal.when_buying) }
  }

  outcome
}

// A good that one canoe offered to sell and the other to buy, and that she sold none of.
pub data Miss { seller: Paddler, good: Good, why: Refusal }

// `one` comes before `other` in the order of trade.
pub data Meeting { hour: Hour, one: Paddler, other: Paddler, has_deal: Bool, misses: List<Miss> }

pub fn Meeting.outcome(self) -> Outcome {
  if @has_deal { :traded } else { :no_deal }
}

// From leaving one stop to the end of the call at the next.
pub data Journey { paddler: Paddler, to: Stop, began: Hour, ended: Hour, outcome: Outcome }

pub fn Journey.is_wasted(self) -> Bool { @outcome != :traded }

expect all_parties.map(party => party.seat()) == List.filled_by(14, seat => seat)
