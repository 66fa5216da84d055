import ./lake { all_channels, open_lake }
import ./month { Month }
import ./plan { Canoe }
import ./samples { Kind, sample_plan }
import ./season { Season }

fn calls(stops: [Stop], hours: Int) -> List<(Int, Stop)> {
  var found = List<(Int, Stop)>()
  for hour, step in timetable(open_lake, stops)[..hours] {
    if step.is_call() { found.push((hour, step.bound_for)) }
  }

  found
}

test "a canoe starts at its first stop, and spends an hour at each" {
  (mill, school) = (Stop.home(:mill), Stop.home(:school))
  expect calls([mill, school], 10) == [(0, mill), (3, school), (6, mill), (9, school)]
  expect lap(open_lake, [mill, school]) == Lap { hours: 6, waiting: 0 }
}

test "a canoe at the market stays until the dawn trading is over" {
  stops = [Stop.home(:school), :market]
  expect calls(stops, 19).map(call => call.0) == [0, 3, 4, 5, 6, 7, 8, 9, 10, 11, 12, 15, 18]
  expect lap(open_lake, stops) == Lap { hours: 12, waiting: 6 }
}

test "no stops make no steps, and one stop is never left" {
  expect timetable(open_lake, []).is_empty()
  expect lap(open_lake, []).hours == 0
  expect timetable(open_lake, [:home(:mill)]).all(step => step.is_call())
}

test "a canoe never jumps, and repeats itself after a lap" (chosen: List<Stop>) {
  var canoe = Canoe {}
  for stop in chosen { canoe.toggle_stop(stop) }

  steps = timetable(open_lake, canoe.stops)
  hours = lap(open_lake, canoe.stops).hours
  for hour, step in steps {
    expect step.is_call() or open_lake.channels.any(channel => channel.joins(step.from, step.to))
    if hour > 0 { expect step.from == steps[hour - 1].to }
    if hour >= 2 * hours { expect step == steps[hour - hours] }
  }
}

fn is_open(season: Season, from: Spot, to: Spot) -> Bool {
  creeks = [Spot.west_shallows, :east_shallows, :east_creek, :pens_creek, :reed_creek]
  if season == :hyacinth and creeks.has(to) { return false }
  all_channels.any(it => (it.from, it.to) == (from, to) or (it.to, it.from) == (from, to))
}

// Widens a ring by an hour's paddling at a time, until it takes in the far end.
fn hours_between(season: Season, from: Spot, to: Spot) -> Int {
  var reached: List<Spot> = [from], hours = 0
  while not reached.has(to) {
    reached = Spot.all.filter(spot => reached.any(it => it == spot or is_open(season, it, spot)))
    hours += 1
  }

  hours
}

// The auditor takes a month's timetables on trust, so this is what checks them.
test "in every season, each canoe calls at her stops in turn, by the shortest open way" {
  season = each(Season.all)
  month = Month(sample_plan(each(Kind.all), each(0..4), season))
  for i, canoe in month.plan.canoes {
    (steps, stops) = (month.timetables[i], canoe.stops)
    expect steps.size == if stops.is_empty() { 0 } else { 360 }
    var here = (stops.first() else continue).spot(), calls_made = 0, arrives = 0
    for hour, step in steps {
      stop = stops[calls_made % stops.size]
      expect step.from == here and step.bound_for == stop
      here = step.to
      if hour < arrives {
        expect is_open(season, step.from, step.to)
        continue
      }

      expect step.from == stop.spot() and step.to == stop.spot()
      if stop == :market and hour % 12 != 0 { continue }
      calls_made += 1
      arrives = hour + 1 + hours_between(season, here, stops[calls_made % stops.size].spot())
    }
  }
}

fn step(from: Spot, to: Spot) -> Step { Step { from, to, bound_for: :market } }

test "canoes meet on coming together or passing, and again at dawn" {
  moored = step(:market, :market)
  expect do_meet(step(:west_fork, :market), moored, 5)
  expect do_meet(step(:west_fork, :market), step(:market, :west_fork), 5)
  expect do_meet(moored, moored, 12)
  expect not do_meet(moored, moored, 5)
  expect not do_meet(step(:market, :west_fork), moored, 12)
  expect not do_meet(step(:old_lane, :west_fork), step(:west_fork, :market), 5)
}
