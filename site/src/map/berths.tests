import ../rules/month { Month }
import ../rules/samples { Kind, sample_plan }
import ../rules/season { Season }

// A canoe's picture is 81 long, and 44 high from her hat to her paddle.
fn are_apart(places: [Point]) -> Bool {
  places.all(one => {
    places.count(other => (one.x - other.x).abs() < 81.0 and (one.y - other.y).abs() < 44.0) == 1
  })
}

// With her wake, a canoe reaches 49 to either side, 28 up and 15 down. A house's name, stocks and
// purse reach 70 to either side of it, 14 up and 47 down, and the market's name is on a smaller
// board.
fn cover_no_sign(places: [Point]) -> Bool {
  all_stops.all(stop => {
    (side, top, bottom) = if stop == :market { (60.0, 3.0, 25.0) } else { (70.0, -14.0, 47.0) }
    site = site_of(stop)
    places.all(at => {
      (at.x - site.x).abs() - 49.0 >= side
        or at.y + 15.0 <= site.y + top
        or at.y - 28.0 >= site.y + bottom
    })
  })
}

fn moored(spot: Spot) -> Step { Step { from: spot, to: spot, bound_for: :market } }

test "every spot has room for five canoes, close by and apart" {
  spot = each(Spot.all)
  places = berths(List.filled(5, List.filled(1, moored(spot))), 0).values()
  expect places.size == 5 and are_apart(places)
  expect places.all(at => (at.x - spot.x).abs() <= 130.0 and (at.y - spot.y).abs() <= 100.0)
}

test "whichever canoes are at a spot, they cover no sign, and one who's alone stays by it" {
  spot = each(Spot.all)
  timetables = Paddler.all.map(_ => List.filled(each(0, 1), moored(spot)))
  places = berths(timetables, 0).values()
  expect cover_no_sign(places) and are_apart(places)
  if places is [at] {
    expect (at.x - spot.x).abs() <= 40.0 and (at.y - spot.y).abs() <= 40.0
  }
}

test "wherever the other four lie, a berth is left" {
  // A canoe can be in the way of two berths in each of two rows.
  expect berths_around(each(Spot.all)).count(is_open_water) > 4 * 4
}

test "no canoe covers another, or a sign, at any hour of a sample month" {
  month = Month(sample_plan(each(Kind.all), each(0..4), each(Season.all)))
  for hour in 0..=360 {
    places = berths(month.timetables, hour).values()
    expect places.size == month.plan.crew().size and are_apart(places) and cover_no_sign(places)
  }
}

test "a canoe that comes in doesn't move those who are waiting" {
  waiting = List.filled(2, moored(:market))
  coming: List<Step> = [Step { ..moored(:market), from: :reed_fork }, moored(:market)]
  timetables: List<List<Step>> = [coming, waiting, waiting, [], []]
  for paddler in [Paddler.sika, Paddler.bayi] {
    expect berths(timetables, 1).get(paddler) == berths(timetables, 0).get(paddler)
  }
}
