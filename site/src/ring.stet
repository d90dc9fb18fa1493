// Tells whether a line is a ring. A ring keeps turning the same way, goes once round and meets its
// own beginning, so nothing in it grows, however its walks compare.
import ./cuts { bearings, least_wave }
import ./geometry { Bounds, Point, centroid, shortest_turn }
import ./line { Line }

// A ring may miss its beginning by this share of its width or height, whichever is greater.
const most_missed = 0.1

// It may run on past its beginning for this share of a lap.
const most_run_on = 0.125

// Bearings are judged from this many steps either side, so that a shake isn't taken for a turn.
const reach = 4

// The pen may flick as it lands or lifts. This share of a lap at each end is taken for wobble.
const longest_flick = 0.03

const full_turn = 360.0

// The number of steps after which a ring is back at its beginning. It's none for any other line.
// A line's end is only known to within a step, so each limit allows one more.
pub fn ring_lap(line: Line) -> Int? {
  // A line is only taken for a ring if its last quarter comes back to within a tenth of its size,
  // and a step.
  claim if result is some(steps) { line.length() * 3 / 4 <= steps <= line.length() }
  claim if result is some(steps) {
    line.at(steps).distance_to(line.at(0)) - 1.0
      <= 0.1 * max(Bounds.around(line.points).width(), Bounds.around(line.points).height())
  }

  lap = nearest_return(line)
  (first_lap, run_on) = (line.points[..=lap], line.points[lap + 1..])
  bounds = Bounds.around(line.points)
  missed = line.at(lap).distance_to(line.at(0))
  is_ring = missed - 1.0 <= most_missed * max(bounds.width(), bounds.height())
    and is_little_of_lap(run_on, first_lap)
    and goes_once_round(first_lap)
    and keeps_turning(line, lap)
  if is_ring { lap } else { none }
}

// Where the last quarter of the line comes nearest to its beginning.
fn nearest_return(line: Line) -> Int {
  var nearest = line.length()
  for at in line.length() * 3 / 4..line.length() {
    if line.at(at).distance_to(line.at(0)) < line.at(nearest).distance_to(line.at(0)) {
      nearest = at
    }
  }

  nearest
}

// On an oval, an eighth of the way along the line isn't the same as an eighth slice of the area.
// Either may be meant, so either will do.
fn is_little_of_lap(run_on: [Point], lap: [Point]) -> Bool {
  middle = centroid(lap)
  F64(run_on.size - 1) <= most_run_on * F64(lap.size - 1)
    or slice_area(run_on, middle) < most_run_on * slice_area(lap, middle)
}

// The area between some of a ring and its middle.
pub fn slice_area(points: [Point], middle: Point) -> F64 {
  var doubled = 0.0
  for i in 1..points.size {
    (from, to) = (points[i - 1] - middle, points[i] - middle)
    doubled += (from.x * to.y - from.y * to.x).abs()
  }

  doubled / 2.0
}

// This is as seen from the middle, so a line that goes to and fro is a lap each time it comes back.
fn goes_once_round(lap: [Point]) -> Bool {
  middle = centroid(lap)
  var degrees = 0.0
  for i in 1..lap.size {
    degrees += shortest_turn(middle.bearing_to(lap[i]) - middle.bearing_to(lap[i - 1])).abs()
  }

  degrees < 1.5 * full_turn
}

// Whether the line turns just one way, and by no more than a full turn in any lap's length of it,
// apart from wobble. Part of a star or a coil can brush its own beginning, but it turns farther.
fn keeps_turning(line: Line, lap: Int) -> Bool {
  margin = reach + (longest_flick * F64(lap)).to_int_clamped()
  span = lap - 2 * margin
  if span <= 0 { return false }
  faced = bearings(line, margin, line.length() - margin, reach)
  turned = if faced[faced.size - 1] > faced[0] { faced } else { faced.map(bearing => -bearing) }
  var farthest = turned[0]
  for at, degrees in turned {
    lap_ago = turned[max(at - span, 0)]
    if degrees < farthest - least_wave or degrees > lap_ago + full_turn + least_wave {
      return false
    }

    farthest = max(farthest, degrees)
  }

  true
}
