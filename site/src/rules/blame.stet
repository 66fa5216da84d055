// What a shortage is put down to, going by the last canoe that offered that good to that house.
import ./calendar { Day }
import ./goods { Good }
import ./reasons { Cause, Refusal, cause_of }
import ./records { Call, Lack, Shortage, Spoilage }
import ./town { Home }

// The day on which a canoe offered a good to a household, and what stopped her selling any more.
data Offered { day: Day, refusal: Refusal }

pub type LastOffers { offers: Map<(Home, Good), Offered> = Map() }

pub fn LastOffers.new() -> LastOffers { LastOffers {} }

pub spec fn LastOffers.fish_offered_on(self, home: Home) -> Day? { @offers.get((home, :fish))?.day }

pub fn LastOffers.note(edit self, call: Call, home: Home, day: Day) {
  claim every it: Home {
    is_offered = it == home and call.selling[Int(Good.fish)] is not none
    @fish_offered_on(it) == if is_offered { some(day) } else { old @fish_offered_on(it) }
  }

  for good in Good.all {
    refusal = call.selling[Int(good)] else continue
    @offers[(home, good)] = Offered { day, refusal }
  }
}

// Gives tonight's lack its cause. `spoilage` is that of the nights before.
pub fn LastOffers.blame(self, lack: Lack, day: Day, spoilage: [Spoilage]) -> Shortage {
  Lack { home, good, count } = lack
  Shortage { day, home, good, count, cause: @cause(home, good, day, spoilage) }
}

fn LastOffers.cause(self, home: Home, good: Good, today: Day, spoilage: [Spoilage]) -> Cause {
  last = @offers.get((home, good)) else return :no_seller

  // A full store of fish lasts two nights. So spoiling matters only on the second, and only if some
  // were thrown out after the first.
  has_spoiled = good == :fish
    and last.day == today - 1
    and spoilage.any(it => it.day == last.day and it.party == :home(home))
  cause_of(last.refusal, has_spoiled)
}
