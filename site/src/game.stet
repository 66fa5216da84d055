// The player's plan, and the month that it leads to.
import ./rules/goods { Good }
import ./rules/month { Month }
import ./rules/plan { Canoe, Order, Paddler, Stop }
import ./rules/starter { starter_plan }

pub var plan = starter_plan(:calm)
pub live month = Month(@plan)

// The trader whose canoe is being planned.
pub var paddler = Paddler.afi
pub live canoe: Canoe = @plan.canoe(@paddler)

pub fn choose(chosen: Paddler) { @paddler = chosen }

fn change_canoe(change: fn(edit Canoe)) { change(edit @plan.canoes[Int(@paddler)]) }

pub fn toggle_stop(stop: Stop) { change_canoe(canoe => canoe.toggle_stop(stop)) }

pub fn set_stops(stops: List<Stop>) { change_canoe(canoe => canoe.stops = copy stops) }

pub fn set_order(good: Good, order: Order) { change_canoe(canoe => canoe.set_order(good, order)) }

pub fn set_marks_down(is_on: Bool) { change_canoe(canoe => canoe.marks_down = is_on) }
