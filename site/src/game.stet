// The player's plans, and the month that the chosen one leads to.
import storage
import extra/undo
import ./clock
import ./rules/goods { Good }
import ./rules/month { Month }
import ./rules/plan { Canoe, Order, Paddler, Plan, Stop }
import ./rules/saved { Saved }
import ./rules/season { Season }

live saved = storage.slot("market-rounds", Saved {}, on.outside_change: forget_overtaken())

// This tab's steps in one season, and the plan that they lead to.
data Trail { history: undo.History<Plan>, plan: Plan }

var trails = Map<Season, Trail>()

pub live plan = @saved.value.plan()
pub live month = Month(@plan)
pub live can_undo = @trails.get(@plan.season)?.history.can_undo() else false
pub live can_redo = @trails.get(@plan.season)?.history.can_redo() else false

// Undoing past another tab's change would erase it, so such a change ends that season's history.
fn forget_overtaken() {
  latest = @saved.value
  @trails.retain((season, trail) => trail.plan == latest.plan_for(season))
}

// The trader whose canoe is being planned.
pub var paddler = Paddler.afi
pub live canoe: Canoe = @plan.canoe(@paddler)

pub fn choose(chosen: Paddler) { @paddler = chosen }

pub fn choose_season(season: Season) {
  if season == @plan.season { return }
  @saved.change(it => it.season = season)
  clock.go_to(0)
}

// Every change to the plan comes through here, and is one step to undo.
pub fn replace_plan(next: Plan) {
  choose_season(next.season)
  if next == @plan { return }
  remember(@plan, next)
  @saved.change(it => it.keep(next))
}

fn remember(before: Plan, after: Plan) {
  edit trail =
    @trails.get_or_insert(after.season, Trail { history: undo.History.new(), plan: after })
  trail.history.record(before)
  trail.plan = after
}

pub fn step_back() { retrace(trail => trail.history.undo(edit trail.plan)) }

pub fn step_forward() { retrace(trail => trail.history.redo(edit trail.plan)) }

fn retrace(step: fn(edit Trail) -> Bool) {
  var trail = @trails.get(@plan.season) else return
  if not step(edit trail) { return }
  next = copy trail.plan
  @trails[next.season] = trail

  // Turns to a canoe that differs, or an undo in another canoe's orders would seem to do nothing.
  if next.canoe(@paddler) == @canoe {
    @paddler = Paddler.all.first_where(it => next.canoe(it) != @plan.canoe(it)) else @paddler
  }

  @saved.change(it => it.keep(next))
}

fn change_canoe(change: fn(edit Canoe)) {
  var next = copy @plan
  change(edit next.canoes[Int(@paddler)])
  replace_plan(next)
}

pub fn toggle_stop(stop: Stop) { change_canoe(canoe => canoe.toggle_stop(stop)) }

pub fn start_from(stop: Stop) { change_canoe(canoe => canoe.start_from(stop)) }

pub fn set_stops(stops: List<Stop>) { change_canoe(canoe => canoe.stops = copy stops) }

pub fn set_order(good: Good, order: Order) { change_canoe(canoe => canoe.set_order(good, order)) }

pub fn set_marks_down(is_on: Bool) { change_canoe(canoe => canoe.marks_down = is_on) }

// Gives the chosen canoe another's round, cargo and offers.
pub fn copy_canoe(from: Paddler) {
  model = @plan.canoe(from)
  change_canoe(canoe => canoe = copy model)
}
