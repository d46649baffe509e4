import ./point { Point, max_coordinate }

// A position or a step in millimeters, with y pointing down. Angles are in radians, clockwise.
pub data Vec { x: F64 = 0.0, y: F64 = 0.0 }
pub Vec is vector

pub fn Vec.new(x: F64, y: F64) -> Vec { Vec { x, y } }
pub fn Vec.toward(angle: F64) -> Vec { Vec(angle.cos(), angle.sin()) }
pub fn Vec.at(point: Point) -> Vec { Vec(mm(point.x), mm(point.y)) }

pub fn Vec.length(self) -> F64 { (@x * @x + @y * @y).sqrt() }
pub fn Vec.distance_to(self, other: Vec) -> F64 { (other - self).length() }
pub fn Vec.angle(self) -> F64 { @y.atan2(@x) }
pub fn Vec.dot(self, other: Vec) -> F64 { @x * other.x + @y * other.y }
pub fn Vec.cross(self, other: Vec) -> F64 { @x * other.y - @y * other.x }

pub fn Vec.turned(self, angle: F64) -> Vec {
  way = Vec.toward(angle)
  Vec(@x * way.x - @y * way.y, @x * way.y + @y * way.x)
}

// The nearest spot on the straight line that runs between two others.
pub fn Vec.nearest_between(self, from: Vec, to: Vec) -> Vec {
  step = to - from
  if step.dot(step) == 0.0 { return from }
  from + step * ((self - from).dot(step) / step.dot(step)).clamp(0.0, 1.0)
}

// The nearest point of the grid.
pub fn Vec.point(self) -> Point {
  claim if @x.abs() <= 1999.0 { (F64(result.x) - 1000.0 * @x).abs() <= 0.500001 }
  claim if @y.abs() <= 1999.0 { (F64(result.y) - 1000.0 * @y).abs() <= 0.500001 }

  Point { x: microns(@x), y: microns(@y) }
}

pub fn mm(microns: Int) -> F64 { F64(microns) / 1000.0 }

pub fn microns(mm: F64) -> Int {
  (mm * 1000.0).round().to_int_clamped(-max_coordinate, max_coordinate)
}

// An upright rectangle.
pub data Bounds { low: Vec, high: Vec }

pub fn Bounds.around(spots: [Vec]) -> Bounds {
  require spots.size > 0

  var low = spots[0], high = spots[0]
  for spot in spots {
    low = Vec(min(low.x, spot.x), min(low.y, spot.y))
    high = Vec(max(high.x, spot.x), max(high.y, spot.y))
  }

  Bounds { low, high }
}

pub fn Bounds.width(self) -> F64 { @high.x - @low.x }
pub fn Bounds.height(self) -> F64 { @high.y - @low.y }
pub fn Bounds.center(self) -> Vec { (@low + @high) / 2.0 }

pub fn Bounds.holds(self, spot: Vec) -> Bool {
  @low.x <= spot.x <= @high.x and @low.y <= spot.y <= @high.y
}
