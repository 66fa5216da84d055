// Undo and Redo. Each season has a history of its own, which isn't saved, and ends with the tab.
import extra/undo
import ./rules/plan { Plan }
import ./rules/saved { Saved }
import ./rules/season { Season }
import ./saving

pub data Change { before: Plan, after: Plan }

// This tab's steps in one season, and the plan that they lead to.
data Trail { steps: undo.History<Plan>, plan: Plan }

var trails = Map<Season, Trail>()

pub live can_undo = @trails.get(saving.saved.season)?.steps.can_undo() else false
pub live can_redo = @trails.get(saving.saved.season)?.steps.can_redo() else false

// A change that doesn't follow on from this tab's last one starts a new history.
pub fn record(change: Change) {
  Change { before, after } = change
  var steps = if @trails.get(before.season) is some(trail) and trail.plan == before {
    copy trail.steps
  } else {
    undo.History<Plan>.new()
  }

  steps.record(before)
  @trails[before.season] = Trail { steps, plan: after }
}

// Undoing past another tab's change would erase it, so such a change ends that season's history.
pub fn forget_overtaken(latest: Saved) {
  @trails.retain((season, trail) => trail.plan == latest.plan_for(season))
}

pub fn step_back() -> Change? { retrace(trail => trail.steps.undo(edit trail.plan)) }

pub fn step_forward() -> Change? { retrace(trail => trail.steps.redo(edit trail.plan)) }

// The result is none if there's no step to take, or if another tab has changed the plan.
fn retrace(step: fn(edit Trail) -> Bool) -> Change? {
  var trail = try @trails.get(saving.saved.season)
  before = copy trail.plan
  if not step(edit trail) { return none }
  after = copy trail.plan
  is_overtaken = saving.save(it => {
    if it.plan_for(before.season) != before { return true }
    it.keep(after)
    false
  })

  if is_overtaken { return none }
  @trails[after.season] = trail
  Change { before, after }
}
