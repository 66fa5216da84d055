// Reading the saved text, which may be damaged, so as to lose as few plans as possible.
import json { Json, RawJson }
import ./plan { Plan }
import ./saved { Saved }
import ./season { Season }

// What could be read, and how many of the text's plans were lost to damage.
pub data Reading { saved: Saved = Saved {}, lost: Size = 0 }

// A storage slot writes back the type that it has read, so this one is written as its `saved`.
pub Reading is Json

pub Reading is StandIn {
  fn stand_in(self) -> Saved { copy @saved }
  fn from_stand_in(take saved: Saved) -> Reading? { Reading { saved } }
}

// Reading the text as one `Saved` is all or nothing, so its plans and its choice of season are each
// read by themselves. The result is none if there was damage, and no plan survived it.
pub fn read_saved(text: Str) -> Reading? {
  // A plan that can be read is never lost, whatever has become of the others.
  claim if json.try_decode<OnlyPlans>(text) is some(listed) {
    every entry in listed.plans {
      if read_plan(entry) is some(plan) { result is some(it) and it.saved.plans.has(plan) }
    }
  }

  entries = try entries_in(text)
  plans = entries.filter_map(read_plan)
  if read_whole(text) is some(saved) and saved.plans == plans { return Reading { saved } }
  if plans.is_empty() { return none }
  saved = Saved { season: season_in(text) else :calm, plans }
  Reading { saved, lost: entries.size - plans.size }
}

// This reading is what protects the players' plans from a change to the code. The project's saved/
// folder records the types that earlier versions wrote, and `stet check` refuses any change that
// would misread them. It can tell that only for a type which the page reads from JSON, so without
// this call it refuses to build.
fn read_whole(text: Str) -> Saved? { json.try_decode<Saved>(text) }

// The text of each plan. The page always writes this list, so text without one is damaged, and not
// just empty.
fn entries_in(text: Str) -> List<RawJson>? { json.try_decode<OnlyPlans>(text)?.plans }

// A plan that had lost its season would be read as Calm water's, and take the real one's place.
fn read_plan(entry: RawJson) -> Plan? {
  _ = try season_in(entry.text())
  json.try_decode<Plan>(entry.text())
}

fn season_in(text: Str) -> Season? { json.try_decode<OnlySeason>(text)?.season }

// Each of these picks one field out of some JSON, whatever state the others are in.
data OnlyPlans is Json { plans: List<RawJson> }
data OnlySeason is Json { season: Season }

// Puts back each plan that was known and isn't here. The page never removes one, so it must have
// been damaged, and now it no longer counts as lost.
pub fn Reading.restore(edit self, known: Saved) {
  claim @saved.season == old @saved.season
  claim every plan in old @saved.plans {
    @saved.plan_for(plan.season) == old @saved.plan_for(plan.season)
  }

  claim every season: Season {
    (old @saved.plans).any(plan => plan.season == season)
      or @saved.plan_for(season) == known.plan_for(season)
  }

  missing = known.plans.filter(plan => not @saved.plans.any(it => it.season == plan.season))
  @lost = max(0, @lost - missing.size)
  @saved.plans.append(missing)
}
