// Where things stand on the map.
import ../rules/lake { Spot }
import ../rules/plan { Stop }

pub const width = 1000.0
pub const height = 660.0

pub data Point { x: F64, y: F64 }

pub fn point_of(spot: Spot) -> Point { Point { x: spot.x, y: spot.y } }

pub fn Point.toward(self, other: Point, share: F64) -> Point {
  Point { x: @x + (other.x - @x) * share, y: @y + (other.y - @y) * share }
}

pub fn Point.moved(self, right: F64, down: F64) -> Point { Point { x: @x + right, y: @y + down } }

pub fn Point.distance_to(self, spot: Spot) -> F64 { (spot.x - @x).hypot(spot.y - @y) }

pub fn Point.translation(self) -> Text { "translate({@x.to_fixed(1)} {@y.to_fixed(1)})" }

// Where a stop's building meets the water. Its sign hangs below that.
pub table site_of(stop: Stop) -> Point {
  :home(:mill)        => Point { x: 235.0, y: 82.0 }
  :home(:school)      => Point { x: 505.0, y: 108.0 }
  :home(:gari)        => Point { x: 775.0, y: 82.0 }
  :home(:woodyard)    => Point { x: 80.0, y: 222.0 }
  :home(:mangrove)    => Point { x: 922.0, y: 318.0 }
  :home(:old_quarter) => Point { x: 80.0, y: 400.0 }
  :home(:reed_end)    => Point { x: 140.0, y: 588.0 }
  :home(:guesthouse)  => Point { x: 500.0, y: 602.0 }
  :home(:far_pens)    => Point { x: 880.0, y: 588.0 }
  :market             => Point { x: 500.0, y: 418.0 }
}

// The room that something takes up, around the point where it's drawn.
pub data Rect { left: F64, right: F64, top: F64, bottom: F64 }

pub fn Rect.width(self) -> F64 { @right - @left }

pub fn Rect.height(self) -> F64 { @bottom - @top }

// A point on the edge is outside.
pub fn Rect.has(self, at: Point) -> Bool { @left < at.x < @right and @top < at.y < @bottom }

// The smallest that holds both.
fn Rect.joined(self, other: Rect) -> Rect {
  Rect {
    left: min(@left, other.left),
    right: max(@right, other.right),
    top: min(@top, other.top),
    bottom: max(@bottom, other.bottom),
  }
}

// signs.stet draws these, and berths.stet keeps the canoes off them, so change a sign's size here.
pub const house_board = Rect { left: -70.0, right: 70.0, top: 5.0, bottom: 47.0 }
pub const house_purse = Rect { left: 14.0, right: 70.0, top: -14.0, bottom: 4.0 }
pub const market_board = Rect { left: -60.0, right: 60.0, top: 3.0, bottom: 25.0 }

// All of a stop's sign.
pub fn sign_of(stop: Stop) -> Rect {
  if stop == :market { market_board } else { house_board.joined(house_purse) }
}

// The bulk of what buildings.stet draws at a stop, up to a tin roof or the market's awnings.
pub fn building_of(stop: Stop) -> Rect {
  Rect { left: -60.0, right: 60.0, top: if stop == :market { -39.0 } else { -59.0 }, bottom: 0.0 }
}

// All that canoes.stet draws of a canoe, from her hat to her paddle, with her wake on either side.
pub const canoe_outline = Rect { left: -49.0, right: 49.0, top: -28.0, bottom: 15.0 }
