// Where a canoe is drawn at a moment that falls between two hours.
import ../rules/plan { Paddler }
import ../rules/timetable { Step }
import ./layout { Point, point_of }

pub data Pose { at: Point, faces_west: Bool, is_moving: Bool }

// Each canoe keeps to a lane of its own, so that none hides another at a jetty. A higher lane is
// nearer to the viewer.
pub fn lane_of(paddler: Paddler) -> Int { [0, -1, 1, -2, 2][Int(paddler)] }

// `steps` is the canoe's timetable, which mustn't be empty.
pub fn pose(paddler: Paddler, steps: [Step], time: F64) -> Pose {
  hour = time.floor().to_int_clamped(0, steps.size - 1)
  step = steps[hour]
  center = point_of(step.from).toward(point_of(step.to), time - F64(hour))
  last_move = steps[..hour + 1].last_where(it => not it.is_call()) else step
  lane = F64(lane_of(paddler))
  Pose {
    at: center.moved(lane * -15.0, lane * 9.0),
    faces_west: last_move.to.x < last_move.from.x,
    is_moving: not step.is_call(),
  }
}

test "a canoe glides along its channel, and faces the way that it last went" {
  steps = [
    Step { from: :market, to: :west_fork, bound_for: :market },
    Step { from: :west_fork, to: :west_fork, bound_for: :market },
  ]

  expect pose(:afi, steps, 0.5)
    == Pose { at: Point { x: 447.5, y: 332.5 }, faces_west: true, is_moving: true }
  expect pose(:afi, steps, 2.0)
    == Pose { at: Point { x: 395.0, y: 315.0 }, faces_west: true, is_moving: false }
}
