// Where a canoe is in each hour. That depends on its round alone, and never on how trade goes.
import ./calendar { hours_a_day, hours_a_month, is_dawn }
import ./lake { Lake, Spot }
import ./plan { Stop }

// One hour of a canoe's month. `bound_for` is the stop that it's at, or is paddling to.
pub data Step { from: Spot, to: Spot, bound_for: Stop }

pub fn Step.is_call(self) -> Bool { @from == @to }

// A call takes an hour, but a canoe at the market stays on through the next dawn's hour.
pub fn Step.ends_call(self, hour: Int) -> Bool {
  @is_call() and (@bound_for != :market or is_dawn(hour))
}

// A step for every hour of the month, or none at all for a canoe that has no stops.
pub fn timetable(lake: Lake, stops: [Stop]) -> List<Step> {
  first = stops.first() else return []
  var steps = List<Step>(), here = first.spot()
  while steps.size < hours_a_month {
    for stop in stops {
      for next in lake.way(here, stop.spot()) {
        steps.push(Step { from: here, to: next, bound_for: stop })
        here = next
      }

      call = Step { from: here, to: here, bound_for: stop }
      while not call.ends_call(steps.size) { steps.push(call) }

      steps.push(call)
    }
  }

  steps.truncate(hours_a_month)
  steps
}

// The spots of one whole round, from its first stop back to that stop.
pub fn circuit(lake: Lake, stops: [Stop]) -> List<Spot> {
  first = stops.first() else return []
  var spots: List<Spot> = [first.spot()]
  for i, stop in stops {
    spots.append(lake.way(stop.spot(), stops[(i + 1) % stops.size].spot()))
  }

  spots
}

// The hours that a round takes once it has settled, and how many of them are spent waiting.
pub data Lap { hours: Int, waiting: Int }

pub fn lap(lake: Lake, stops: [Stop]) -> Lap {
  busy = max(0, circuit(lake, stops).size - 1) + stops.size
  hours = if stops.has(:market) { busy.ceil_div(hours_a_day) * hours_a_day } else { busy }
  Lap { hours, waiting: hours - busy }
}

// Two canoes meet if they end an hour at the same spot, or pass each other in a channel. If they
// were already together, they have nothing new to offer each other until dawn.
pub fn do_meet(one: Step, other: Step, hour: Int) -> Bool {
  if one.to == other.to { return one.from != other.from or is_dawn(hour) }
  one.from == other.to and one.to == other.from
}

pub proof fn meeting_is_mutual_and_close(one: Step, other: Step, hour: Int) {
  claim do_meet(one, other, hour) == do_meet(other, one, hour)
  claim if do_meet(one, other, hour) { one.to == other.to or one.to == other.from }
}
