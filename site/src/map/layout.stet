// Where things stand on the map.
import ../rules/lake { Spot }
import ../rules/plan { Stop }

pub const width = 1000.0
pub const height = 660.0

pub data Point { x: F64, y: F64 }

pub fn point_of(spot: Spot) -> Point { Point { x: spot.x, y: spot.y } }

pub fn Point.toward(self, other: Point, share: F64) -> Point {
  Point { x: @x + (other.x - @x) * share, y: @y + (other.y - @y) * share }
}

pub fn Point.moved(self, right: F64, down: F64) -> Point { Point { x: @x + right, y: @y + down } }

pub fn Point.distance_to(self, spot: Spot) -> F64 { (spot.x - @x).hypot(spot.y - @y) }

pub fn Point.translation(self) -> Text { "translate({@x.to_fixed(1)} {@y.to_fixed(1)})" }

// Where a stop's building meets the water. Its sign hangs below that.
pub table site_of(stop: Stop) -> Point {
  :home(:mill)        => Point { x: 235.0, y: 82.0 }
  :home(:school)      => Point { x: 505.0, y: 108.0 }
  :home(:gari)        => Point { x: 775.0, y: 82.0 }
  :home(:woodyard)    => Point { x: 80.0, y: 222.0 }
  :home(:mangrove)    => Point { x: 922.0, y: 318.0 }
  :home(:old_quarter) => Point { x: 80.0, y: 400.0 }
  :home(:reed_end)    => Point { x: 140.0, y: 588.0 }
  :home(:guesthouse)  => Point { x: 500.0, y: 602.0 }
  :home(:far_pens)    => Point { x: 880.0, y: 588.0 }
  :market             => Point { x: 500.0, y: 418.0 }
}
