// What the browser keeps between visits: a plan for each season that has been worked on.
import json { Json }
import ./plan { Plan }
import ./season { Season }
import ./starter { starter_plan }

pub data Saved { season: Season = :calm, plans: List<Plan> = [] }
pub Saved is Json

// The page always writes its list of plans, so text without one is damaged, and not just empty.
pub fn read_saved(text: Str) -> Saved? {
  _ = try json.try_decode<Listed>(text)
  json.try_decode<Saved>(text)
}

data Listed { plans: List<Plan> }
Listed is Json

// The plan for the chosen season.
pub fn Saved.plan(self) -> Plan { @plan_for(@season) }

pub fn Saved.plan_for(self, season: Season) -> Plan {
  @plans.first_where(plan => plan.season == season) else starter_plan(season)
}

// Keeps this plan in place of its season's last one, and turns to that season.
pub fn Saved.keep(edit self, plan: Plan) {
  claim @plan() == plan
  claim every other in old @plans { other.season == plan.season or @plans.has(other) }

  @plans.retain(other => other.season != plan.season)
  @plans.insert(0, plan)
  @season = plan.season
}

test "a plan that breaks the rules isn't read" {
  text = json.encode(Saved { plans: [starter_plan(:calm)] })
  expect read_saved(text)?.plan() == starter_plan(:calm)
  for (sound, broken) in [
    (`"buy_price":4`, `"buy_price":0`),
    (`"cargo":0`, `"cargo":16`),
    (`"guesthouse"`, `"reed_end"`),
  ] {
    expect read_saved(text.replace(sound, broken)) is none
  }
}

test "a round of four stops is read in every season but Low water" {
  season = each(Season.all)
  text = json.encode(Saved { plans: [starter_plan(:calm)] }).replace("calm", season.name)
  expect (read_saved(text) is none) == (season == :low_water)
}

test "whatever is saved reads back" (saved: Saved) {
  expect read_saved(json.encode(saved)) == saved
}
