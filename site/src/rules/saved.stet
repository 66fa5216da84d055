// What the browser keeps between visits: a plan for each season that has been worked on.
import json { Json, RawJson }
import ./plan { Plan }
import ./season { Season }
import ./starter { starter_plan }

// `unread` counts the plans that were in the saved text, and are missing because they were damaged.
pub data Saved { season: Season = :calm, plans: List<Plan> = [], unread: Size = 0 }
pub Saved is Json { skip unread }

// Each plan is read by itself. The result is none if there was damage, and no plan survived it.
pub fn read_saved(text: Str) -> Saved? {
  // A plan that can be read is never lost, whatever has become of the others.
  claim if json.try_decode<Listed>(text) is some(listed) {
    every entry in listed.plans {
      if read_plan(entry) is some(plan) { result is some(saved) and saved.plans.has(plan) }
    }
  }

  entries = (try json.try_decode<Listed>(text)).plans
  plans = entries.filter_map(read_plan)

  // Sound text is read whole, since that's the reading which Stet checks against saved/.
  if json.try_decode<Saved>(text) is some(whole) and whole.plans == plans { return whole }
  if plans.is_empty() { return none }
  Saved { season: season_in(text) else :calm, plans, unread: entries.size - plans.size }
}

// The page always writes its list of plans, so text without one is damaged, and not just empty.
data Listed { plans: List<RawJson> }
Listed is Json

// A plan that had lost its season would be read as Calm water's, and take the real one's place.
fn read_plan(entry: RawJson) -> Plan? {
  _ = try season_in(entry.text())
  json.try_decode<Plan>(entry.text())
}

fn season_in(text: Str) -> Season? { json.try_decode<Seasonal>(text)?.season }

data Seasonal { season: Season }
Seasonal is Json

// The page never removes a plan, so one that was known and isn't here has been lost to damage.
pub fn Saved.restore(edit self, known: Saved) {
  claim @season == old @season
  claim every plan in old @plans { @plan_for(plan.season) == old @plan_for(plan.season) }
  claim every season: Season {
    (old @plans).any(plan => plan.season == season) or @plan_for(season) == known.plan_for(season)
  }

  missing = known.plans.filter(plan => not @plans.any(it => it.season == plan.season))
  @unread = max(0, @unread - missing.size)
  @plans.append(missing)
}

// The plan for the chosen season.
pub fn Saved.plan(self) -> Plan { @plan_for(@season) }

pub fn Saved.plan_for(self, season: Season) -> Plan {
  @plans.first_where(plan => plan.season == season) else starter_plan(season)
}

// Keeps this plan in place of its season's last one, and turns to that season.
pub fn Saved.keep(edit self, plan: Plan) {
  claim @plan() == plan
  claim every other in old @plans { other.season == plan.season or @plans.has(other) }

  @plans.retain(other => other.season != plan.season)
  @plans.insert(0, plan)
  @season = plan.season
}

test "a plan that breaks the rules isn't read" {
  text = json.encode(Saved { plans: [starter_plan(:calm)] })
  expect read_saved(text)?.plan() == starter_plan(:calm)
  for (sound, broken) in [
    (`"buy_price":4`, `"buy_price":0`),
    (`"cargo":0`, `"cargo":16`),
    (`"guesthouse"`, `"reed_end"`),
  ] {
    expect read_saved(text.replace(sound, broken)) is none
  }
}

test "a round of four stops is read in every season but Low water" {
  season = each(Season.all)
  text = json.encode(Saved { plans: [starter_plan(:calm)] }).replace("calm", season.name)
  expect (read_saved(text) is none) == (season == :low_water)
}

test "whatever is saved reads back" (saved: Saved) {
  expect read_saved(json.encode(saved)) == Saved { ..saved, unread: 0 }
}
