// Where each canoe lies on the stroke of an hour, so that none covers another, or a sign.
import ../rules/lake { Spot }
import ../rules/plan { Paddler, Stop, all_stops }
import ../rules/timetable { Step }
import ./layout { Point, Rect, building_of, canoe_outline, point_of, sign_of, site_of }

// A canoe that has a spot to herself keeps to a lane of her own, which lets her pass others in a
// channel. A higher lane is nearer to the viewer.
pub fn lane_of(paddler: Paddler) -> Int { [0, -1, 1, -2, 2][Int(paddler)] }

// How far apart two canoes lie. It allows for their hulls and loads, and their wakes may cross.
const berth_length = 86.0
const berth_height = 48.0

// Berths lie around a spot in staggered rows. The nearest come first.
const offsets: List<Point> = List
  .filled_by(81, i => {
    (row, column) = (i / 9 - 4, i % 9 - 4)
    Point { x: (F64(column) + F64(row % 2) / 2.0) * berth_length, y: F64(row) * berth_height }
  })
  .sorted_by(it => (it.x * it.x + it.y * it.y).to_int_clamped(0, 1_000_000))

// She has been at `spot` for `stayed` hours.
data Visit { paddler: Paddler, spot: Spot, stayed: Int }

fn visit(paddler: Paddler, steps: [Step], hour: Int) -> Visit? {
  spot = steps.get(hour)?.from else (try steps.last()).to
  arrived = steps[..hour].find_last_where(step => not step.is_call()) else -1
  Visit { paddler, spot, stayed: hour - 1 - arrived }
}

pub fn berths(timetables: [List<Step>], hour: Int) -> Map<Paddler, Point> {
  visits = Paddler.all.filter_map(it => visit(it, timetables[Int(it)], hour))
  var taken = Map<Paddler, Point>()

  // Whoever has been there longest chooses first, so that a newcomer doesn't move her.
  for it in visits.sorted_by(it => -it.stayed) {
    (center, lane) = (point_of(it.spot), F64(lane_of(it.paddler)))
    in_lane = off_signs(center.moved(lane * -15.0, lane * 9.0), it.spot)
    is_alone = visits.count(other => other.spot == it.spot) == 1
    berth = if is_alone and is_free(in_lane, taken) {
      in_lane
    } else {
      berths_around(it.spot).first_where(at => is_free(at, taken) and is_open_water(at))
        else panic("every spot has berths for five")
    }

    taken[it.paddler] = berth
  }

  taken
}

fn berths_around(spot: Spot) -> List<Point> {
  center = off_signs(point_of(spot), spot)
  offsets.map(offset => center.moved(offset.x, offset.y))
}

fn is_free(at: Point, taken: Map<Paddler, Point>) -> Bool {
  taken.all((_, it) => (it.x - at.x).abs() >= berth_length or (it.y - at.y).abs() >= berth_height)
}

// The water that's left between a canoe and a sign or a building.
const gap = 1.0

// Where a canoe's middle mustn't be, if she's to stay clear of this part of a stop.
fn keep_out(stop: Stop, part: Rect) -> Rect {
  site = site_of(stop)
  Rect {
    left: site.x + part.left - canoe_outline.right - gap,
    right: site.x + part.right - canoe_outline.left + gap,
    top: site.y + part.top - canoe_outline.bottom - gap,
    bottom: site.y + part.bottom - canoe_outline.top + gap,
  }
}

// These mustn't overlap each other, or a canoe that moves off one sign may land on another.
const near_signs: List<Rect> = all_stops.map(stop => keep_out(stop, sign_of(stop)))

const near_buildings: List<Rect> = all_stops.map(stop => keep_out(stop, building_of(stop)))

fn sign_under(at: Point) -> Rect? { near_signs.first_where(it => it.has(at)) }

// A canoe who'd touch a sign moves beside it or below it, whichever keeps her nearest to her spot.
fn off_signs(at: Point, spot: Spot) -> Point {
  sign = sign_under(at) else return at
  beside = Point {
    ..at,
    x: if spot.x < (sign.left + sign.right) / 2.0 { sign.left } else { sign.right },
  }

  below = Point { ..at, y: sign.bottom }
  if beside.distance_to(spot) <= below.distance_to(spot) { beside } else { below }
}

// A canoe here is on the lake, below its shores, and covers no building or sign.
fn is_open_water(at: Point) -> Bool {
  is_afloat = 45.0 < at.x < layout.width - 45.0 and 150.0 < at.y < layout.height - 20.0
  is_afloat and sign_under(at) is none and not near_buildings.any(it => it.has(at))
}
