// What the browser keeps between visits: a plan for each season that has been worked on.
import json { Json }
import ./plan { Plan }
import ./season { Season }
import ./starter { starter_plan }

pub data Saved { season: Season = :calm, plans: List<Plan> = [] }
pub Saved is Json

// The plan for the chosen season.
pub fn Saved.plan(self) -> Plan { @plan_for(@season) }

pub fn Saved.plan_for(self, season: Season) -> Plan {
  @plans.first_where(plan => plan.season == season) else starter_plan(season)
}

// Keeps this plan in place of its season's last one, and turns to that season.
pub fn Saved.keep(edit self, plan: Plan) {
  claim @plan() == plan
  claim every other in old @plans { other.season == plan.season or @plans.has(other) }

  @plans.retain(other => other.season != plan.season)
  @plans.insert(0, plan)
  @season = plan.season
}
