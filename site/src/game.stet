// The plan on show, the month that it leads to, and every change that the player can make to it.
import widgets/toasts
import ./clock
import ./history { Change }
import ./rules/goods { Good }
import ./rules/month { Month }
import ./rules/plan { Canoe, Facing, Load, Offers, OldestFish, Order, Paddler, Plan, Stop }
import ./rules/season { Season }
import ./saving { save }
import ./words

pub live plan = saving.saved.plan()
pub live month = Month(@plan)

// The trader whose canoe is being planned.
pub var paddler = Paddler.afi
pub live canoe: Canoe = @plan.canoe(@paddler)

pub fn choose(chosen: Paddler) { @paddler = chosen }

pub fn choose_season(season: Season) {
  if season == @plan.season { return }
  save(it => it.season = season)
  clock.go_to(0)
}

// Every change to a plan comes through here, and is one step to undo. It's made to the plan that's
// saved, which is newer than the one on show if this tab has slept through another's work.
fn change_plan(change: pure fn(edit Plan)) {
  season = @plan.season
  (before, after) = save(it => {
    latest = it.plan_for(season)
    var next = copy latest
    change(edit next)
    if next != latest { it.keep(next) }
    (latest, next)
  })

  if after != before { history.record(Change { before, after }) }
}

pub fn replace_plan(next: Plan) {
  choose_season(next.season)
  change_plan(it => it = copy next)
}

pub fn step_back() { turn_to(history.step_back() else return) }

pub fn step_forward() { turn_to(history.step_forward() else return) }

// Turns to a canoe that differs, or an undo in another canoe's orders would seem to do nothing.
fn turn_to(change: Change) {
  Change { before, after } = change
  if after.canoe(@paddler) == before.canoe(@paddler) {
    @paddler = Paddler.all.first_where(it => after.canoe(it) != before.canoe(it)) else @paddler
  }
}

pub fn change_canoe(change: pure fn(edit Canoe)) {
  chosen = @paddler
  change_plan(it => change(edit it.canoes[Int(chosen)]))
}

// The limit is judged on the plan that's saved, since another tab may have filled her round.
pub fn toggle_stop(stop: Stop) {
  chosen = @paddler
  change_plan(it => if not it.refuses_stop(chosen, stop) {
    it.canoes[Int(chosen)].toggle_stop(stop)
  })

  if @plan.refuses_stop(chosen, stop) and words.stop_limit(@plan.season) is some(limit) {
    toasts.show("{limit} Take one of {chosen.label}’s away first.", kind: :warning)
  }
}

pub fn start_from(stop: Stop) { change_canoe(canoe => canoe.start_from(stop)) }

pub fn change_order(good: Good, change: pure fn(edit Order)) {
  change_canoe(canoe => {
    var order = canoe.order(good)
    change(edit order)
    canoe.set_order(good, order)
  })
}

pub fn change_offers(good: Good, facing: Facing, change: pure fn(edit Offers)) {
  change_order(good, order => match facing {
    :houses => change(edit order.offers.value)
    :canoes => if edit order.to_canoes is some(others) { change(edit others.offers.value) }
  })
}

pub fn set_keeps(good: Good, count: Load) {
  change_order(good, order => if edit order.to_canoes is some(others) { others.keeps = count })
}

pub fn set_marks_down(is_on: Bool) { change_canoe(canoe => canoe.marks_down = is_on) }

pub fn set_oldest_fish(choice: OldestFish) { change_canoe(canoe => canoe.oldest_fish = choice) }

// Gives the chosen canoe another's round, cargo and offers.
pub fn copy_canoe(from: Paddler) {
  chosen = @paddler
  change_plan(it => it.canoes[Int(chosen)] = copy it.canoe(from))
}
