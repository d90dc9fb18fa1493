// Points and arcs on the paper. Distances are in steps, y points down, and angles are in degrees,
// clockwise from straight up.

pub const paper_width = 240.0
pub const paper_height = 180.0

pub data Point { x: F64 = 0.0, y: F64 = 0.0 }
pub Point is vector

pub fn Point.toward(bearing: F64, distance: F64) -> Point {
  Point { x: bearing.to_radians().sin(), y: -bearing.to_radians().cos() } * distance
}

pub fn Point.distance_to(self, other: Point) -> F64 {
  offset = other - self
  (offset.x * offset.x + offset.y * offset.y).sqrt()
}

pub fn Point.bearing_to(self, other: Point) -> F64 {
  (other.x - @x).atan2(@y - other.y).to_degrees()
}

// How far the point lies from the origin in the direction of a bearing.
pub fn Point.along(self, bearing: F64) -> F64 {
  way = Point.toward(bearing, 1.0)
  @x * way.x + @y * way.y
}

pub fn centroid(points: [Point]) -> Point {
  Point { x: points.sum(point => point.x), y: points.sum(point => point.y) } / F64(points.size)
}

// The area that's swept out from `middle` by going along the points.
pub fn slice_area(points: [Point], middle: Point) -> F64 {
  var doubled = 0.0
  for i in 1..points.size {
    (from, to) = (points[i - 1] - middle, points[i] - middle)
    doubled += (from.x * to.y - from.y * to.x).abs()
  }

  doubled / 2.0
}

// The turn, from -180 up to 180, that leaves you facing the same way as this one does.
pub fn shortest_turn(degrees: F64) -> F64 { (degrees + 180.0).floor_mod(360.0) - 180.0 }

// How far you turn at `corner`, on the way from `from` to `to`.
pub fn turn_at(from: Point, corner: Point, to: Point) -> F64 {
  shortest_turn(corner.bearing_to(to) - from.bearing_to(corner))
}

// The straight distance between an arc's ends, as a share of its length.
pub fn chord_share(bend: F64) -> F64 {
  half = bend.to_radians() / 2.0
  if half.abs() < 0.000001 { 1.0 } else { half.sin() / half }
}

// A path that bends evenly. With no bend it's straight, and with no length it's a turn on the spot.
pub data Arc { start: Point, bearing: F64, length: F64, bend: F64 }

pub fn Arc.between(start: Point, end: Point, bend: F64) -> Arc {
  length = start.distance_to(end) / chord_share(bend)
  Arc { start, bearing: start.bearing_to(end) - bend / 2.0, length, bend }
}

// The part of the arc that has been covered after this share of the way.
pub fn Arc.up_to(self, share: F64) -> Arc {
  Arc { ..self, length: @length * share, bend: @bend * share }
}

pub fn Arc.end(self) -> Point {
  @start + Point.toward(@chord_bearing(), @length * chord_share(@bend))
}

pub fn Arc.at(self, share: F64) -> Point { @up_to(share).end() }
pub fn Arc.chord_bearing(self) -> F64 { @bearing + @bend / 2.0 }
pub fn Arc.end_bearing(self) -> F64 { @bearing + @bend }

pub data Bounds { low: Point, high: Point }

pub const paper = Bounds { low: Point {}, high: Point { x: paper_width, y: paper_height } }

pub fn Bounds.around(points: [Point]) -> Bounds {
  first = points.first() else Point {}
  var bounds = Bounds { low: first, high: first }
  for point in points { bounds = bounds.including(point) }

  bounds
}

pub fn Bounds.including(self, point: Point) -> Bounds {
  Bounds {
    low: Point { x: min(@low.x, point.x), y: min(@low.y, point.y) },
    high: Point { x: max(@high.x, point.x), y: max(@high.y, point.y) },
  }
}

pub fn Bounds.holds(self, point: Point) -> Bool {
  @low.x <= point.x <= @high.x and @low.y <= point.y <= @high.y
}

pub fn Bounds.width(self) -> F64 { @high.x - @low.x }
pub fn Bounds.height(self) -> F64 { @high.y - @low.y }
pub fn Bounds.middle(self) -> Point { (@low + @high) / 2.0 }
pub fn Bounds.diagonal(self) -> F64 { @low.distance_to(@high) }
