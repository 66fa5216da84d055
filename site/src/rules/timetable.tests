import ./lake { open_lake }
import ./plan { Canoe }

fn calls(stops: [Stop], hours: Int) -> List<(Int, Stop)> {
  var found = List<(Int, Stop)>()
  for hour, step in timetable(open_lake, stops)[..hours] {
    if step.is_call() { found.push((hour, step.bound_for)) }
  }

  found
}

test "a canoe starts at its first stop, and spends an hour at each" {
  (mill, school) = (Stop.home(:mill), Stop.home(:school))
  expect calls([mill, school], 10) == [(0, mill), (3, school), (6, mill), (9, school)]
  expect lap(open_lake, [mill, school]) == Lap { hours: 6, waiting: 0 }
}

test "a canoe at the market stays until the dawn trading is over" {
  stops = [Stop.home(:school), :market]
  expect calls(stops, 19).map(call => call.0) == [0, 3, 4, 5, 6, 7, 8, 9, 10, 11, 12, 15, 18]
  expect lap(open_lake, stops) == Lap { hours: 12, waiting: 6 }
}

test "no stops make no steps, and one stop is never left" {
  expect timetable(open_lake, []).is_empty()
  expect lap(open_lake, []).hours == 0
  expect timetable(open_lake, [:home(:mill)]).all(step => step.is_call())
}

test "a canoe never jumps, and repeats itself after a lap" (chosen: List<Stop>) {
  var canoe = Canoe {}
  for stop in chosen { canoe.toggle_stop(stop) }

  steps = timetable(open_lake, canoe.stops)
  hours = lap(open_lake, canoe.stops).hours
  for hour, step in steps {
    expect step.is_call() or open_lake.channels.any(channel => channel.joins(step.from, step.to))
    if hour > 0 { expect step.from == steps[hour - 1].to }
    if hour >= 2 * hours { expect step == steps[hour - hours] }
  }
}

fn step(from: Spot, to: Spot) -> Step { Step { from, to, bound_for: :market } }

test "canoes meet on coming together or passing, and again at dawn" {
  moored = step(:market, :market)
  expect do_meet(step(:west_fork, :market), moored, 5)
  expect do_meet(step(:west_fork, :market), step(:market, :west_fork), 5)
  expect do_meet(moored, moored, 12)
  expect not do_meet(moored, moored, 5)
  expect not do_meet(step(:market, :west_fork), moored, 12)
  expect not do_meet(step(:old_lane, :west_fork), step(:west_fork, :market), 5)
}
