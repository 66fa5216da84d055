// The player's plan, and the month that it leads to.
import ./rules/month { Month }
import ./rules/plan { Canoe, Paddler, Stop }
import ./rules/starter { starter_plan }

pub var plan = starter_plan(:calm)
pub live month = Month(@plan)

// The trader whose canoe is being planned.
pub var paddler = Paddler.afi
pub live canoe: Canoe = @plan.canoe(@paddler)

pub fn choose(chosen: Paddler) { @paddler = chosen }

fn change_canoe(change: fn(edit Canoe)) { change(edit @plan.canoes[Int(@paddler)]) }

pub fn toggle_stop(stop: Stop) { change_canoe(canoe => canoe.toggle_stop(stop)) }

pub fn set_stops(stops: List<Stop>) { change_canoe(canoe => canoe.stops = copy stops) }
