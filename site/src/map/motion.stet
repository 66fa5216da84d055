// Where a canoe is drawn at a moment that falls between two hours.
import ../rules/plan { Paddler }
import ../rules/timetable { Step }
import ./berths { berths }
import ./layout { Point }

pub data Pose { at: Point, faces_west: Bool, is_moving: Bool }

// She glides from her berth at one hour to her berth at the next. She mustn't be ashore.
pub fn pose(paddler: Paddler, timetables: [List<Step>], time: F64) -> Pose {
  steps = timetables[Int(paddler)]
  hour = time.floor().to_int_clamped(0, steps.size - 1)
  step = steps[hour]
  from = berths(timetables, hour).get(paddler) else panic("she's out")
  to = berths(timetables, hour + 1).get(paddler) else panic("she's out")
  last_move = steps[..hour + 1].last_where(it => not it.is_call()) else step
  Pose {
    at: from.toward(to, time - F64(hour)),
    faces_west: last_move.to.x < last_move.from.x,
    is_moving: not step.is_call(),
  }
}

test "a canoe glides along its channel, and faces the way that it last went" {
  steps: List<Step> = [
    Step { from: :market, to: :west_fork, bound_for: :market },
    Step { from: :west_fork, to: :west_fork, bound_for: :market },
  ]

  timetables: List<List<Step>> = [steps, [], [], [], []]
  expect pose(:afi, timetables, 0.5)
    == Pose { at: Point { x: 447.5, y: 332.5 }, faces_west: true, is_moving: true }
  expect pose(:afi, timetables, 2.0)
    == Pose { at: Point { x: 395.0, y: 315.0 }, faces_west: true, is_moving: false }
}
