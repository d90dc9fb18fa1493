// Cuts an oval into its own four curves, which are two long sides and two short ends. A child may
// begin partway through one, so the ring is closed up, and then begun again at a cut.
import ./cuts { least_corner }
import ./geometry { Bounds, Point, centroid }
import ./line { Line, Piece }

// An oval is at least this many times as long as it's wide. A rounder ring has no axis to go by.
const least_stretch = 1.12

// It strays from a true ellipse by no more than this share of the way to its middle.
const most_stray = 0.12

// Bearings and turns are judged over this many steps.
const reach = 5

// The line is a ring whose lap is `lap` steps. This is none if it isn't an oval.
pub fn oval_quarters(line: Line, lap: Int) -> List<Piece>? {
  ring = try closed_up(line, lap)
  points = ring.points[..ring.length()]
  axis = long_axis(points)
  level = points.map(point => Point { x: point.along(axis), y: point.along(axis + 90.0) })
  bounds = Bounds.around(level)
  is_oval = bounds.width() >= least_stretch * bounds.height()
    and level.all(point => stray(point, bounds) <= most_stray)
    and not has_corner(line, lap, bounds)
  if not is_oval { return none }

  // The sides meet the ends where the line runs at 45 degrees to the axis.
  cuts = [45.0, 135.0, 225.0, 315.0].map(slant => farthest(points, axis + slant)).sorted()

  // The ends of a very thin ring are too short to be curves.
  if Set.of(cuts).size < 4 { return none }

  // The tortoise sets off from the cut that's nearest to where the child did.
  first = if cuts[0] <= points.size - cuts[3] { cuts[0] } else { cuts[3] }
  from_first = cuts.map(at => (at - first).floor_mod(points.size)).sorted()
  ring.restarted_at(first).cut_at(from_first[1..])
}

// One lap that ends where it began. If it stopped short, it's carried straight on. A miss to one
// side would make a kink there, so that's shared out along the whole lap.
fn closed_up(line: Line, lap: Int) -> Line? {
  onward = (line.at(reach) - line.at(0)) + (line.at(lap) - line.at(lap - reach))
  across = Point {}.bearing_to(onward) + 90.0
  sideways = Point.toward(across, (line.at(0) - line.at(lap)).along(across))
  points = List.filled_by(lap + 1, at => line.at(at) + sideways * (F64(at) / F64(lap) - 0.5))
  Line.from_stroke(points + [points[0]])
}

// The bearing along which the points are most spread out.
fn long_axis(points: [Point]) -> F64 {
  middle = centroid(points)
  offsets = points.map(point => point - middle)
  slanted = offsets.sum(offset => -2.0 * offset.x * offset.y)
  upright = offsets.sum(offset => offset.y * offset.y - offset.x * offset.x)
  slanted.atan2(upright).to_degrees() / 2.0
}

// How far a point is from the ellipse that fills `bounds`, as a share of the way to its middle.
fn stray(point: Point, bounds: Bounds) -> F64 {
  offset = (point - bounds.middle()) * 2.0
  on_circle = Point { x: offset.x / bounds.width(), y: offset.y / bounds.height() }
  (on_circle.distance_to(Point {}) - 1.0).abs()
}

// A leaf is close to an ellipse, but has corners. A small oval's ends are sharp too, so only a turn
// beyond that of the ellipse's tip counts.
fn has_corner(line: Line, lap: Int, bounds: Bounds) -> Bool {
  tip_radius = bounds.height() * bounds.height() / (2.0 * bounds.width())
  tip_turn = (F64(reach) / tip_radius).to_degrees()
  for at in reach..lap - reach {
    if line.turn_at(at, reach).abs() >= tip_turn + least_corner { return true }
  }

  false
}

// The position of the point that lies farthest toward a bearing.
fn farthest(points: [Point], bearing: F64) -> Int {
  var best = 0
  for at, point in points {
    if point.along(bearing) > points[best].along(bearing) { best = at }
  }

  best
}
