// Tells whether a line is a ring, which keeps turning the same way, goes once round and meets its
// own beginning, or whether it comes home just once in some other way, as a heart does. Nothing in
// either grows, however its walks compare.
import ./cuts { bearings, least_wave }
import ./geometry { Bounds, Point, centroid, shortest_turn }
import ./line { Line }

// A ring may miss its beginning by this share of its width or height, whichever is greater.
const most_missed = 0.1

// It may run on past its beginning for this share of a lap.
const most_run_on = 0.125

// A line has left its beginning once it's this many times as far off as it may miss by, so that a
// wobble at that limit isn't taken for a return.
const least_away = 1.5

// Bearings are judged from this many steps either side, so that a shake isn't taken for a turn.
const reach = 4

// The pen may flick as it lands or lifts. This share of a lap at each end is taken for wobble.
const longest_flick = 0.03

const full_turn = 360.0

// The number of steps after which a ring is back at its beginning. It's none for any other line.
pub fn ring_lap(line: Line) -> Int? {
  // A line is only taken for a ring if its last quarter comes back to within a tenth of its size,
  // and a step.
  claim if result is some(steps) { line.length() * 3 / 4 <= steps <= line.length() }
  claim if result is some(steps) {
    line.at(steps).distance_to(line.at(0)) - 1.0
      <= 0.1 * max(Bounds.around(line.points).width(), Bounds.around(line.points).height())
  }

  lap = try steps_to_home(line)
  if goes_once_round(line.points[..=lap]) and keeps_turning(line, lap) { lap } else { none }
}

// Whether the line is back at its beginning at its end, and hasn't been back and gone away before.
pub fn comes_home_once(line: Line) -> Bool {
  lap = steps_to_home(line) else return false
  (near, run_on) = (leeway_of(line), line.length() - lap)

  // A slice only measures a run that goes on round the outline, and not one that cuts across it.
  goes_round = line.at(line.length()).distance_to(line.at(run_on)) <= 2.0 * near
  if F64(run_on - 1) > most_run_on * F64(lap) and not goes_round { return false }

  var has_left = false, has_returned = false
  for point in line.points[..lap] {
    gap = point.distance_to(line.at(0))
    if gap > least_away * near + 1.0 {
      if has_returned { return false }
      has_left = true
    } else if has_left and gap <= near {
      has_returned = true
    }
  }

  true
}

// This is none unless the line ends at its beginning, or misses or runs on by only a little. A
// line's end is only known to within a step, so each limit allows one more.
fn steps_to_home(line: Line) -> Int? {
  lap = nearest_return(line)
  is_home = line.at(lap).distance_to(line.at(0)) - 1.0 <= leeway_of(line)
    and is_little_of_lap(line.points[lap + 1..], line.points[..=lap])
  if is_home { lap } else { none }
}

fn leeway_of(line: Line) -> F64 {
  bounds = Bounds.around(line.points)
  most_missed * max(bounds.width(), bounds.height())
}

// Where the last quarter of the line comes nearest to its beginning.
fn nearest_return(line: Line) -> Int {
  var nearest = line.length()
  for at in line.length() * 3 / 4..line.length() {
    if line.at(at).distance_to(line.at(0)) < line.at(nearest).distance_to(line.at(0)) {
      nearest = at
    }
  }

  nearest
}

// On an oval, an eighth of the way along the line isn't the same as an eighth slice of the area.
// Either may be meant, so either will do.
fn is_little_of_lap(run_on: [Point], lap: [Point]) -> Bool {
  middle = centroid(lap)
  F64(run_on.size - 1) <= most_run_on * F64(lap.size - 1)
    or slice_area(run_on, middle) < most_run_on * slice_area(lap, middle)
}

// The area between some of a ring and its middle.
pub fn slice_area(points: [Point], middle: Point) -> F64 {
  var doubled = 0.0
  for i in 1..points.size {
    (from, to) = (points[i - 1] - middle, points[i] - middle)
    doubled += (from.x * to.y - from.y * to.x).abs()
  }

  doubled / 2.0
}

// This is as seen from the middle, so a line that goes to and fro is a lap each time it comes back.
fn goes_once_round(lap: [Point]) -> Bool {
  middle = centroid(lap)
  var degrees = 0.0
  for i in 1..lap.size {
    degrees += shortest_turn(middle.bearing_to(lap[i]) - middle.bearing_to(lap[i - 1])).abs()
  }

  degrees < 1.5 * full_turn
}

// Whether the line turns just one way, and by no more than a full turn in any lap's length of it,
// apart from wobble. Part of a star or a coil can brush its own beginning, but it turns farther.
fn keeps_turning(line: Line, lap: Int) -> Bool {
  margin = reach + (longest_flick * F64(lap)).to_int_clamped()
  span = lap - 2 * margin
  if span <= 0 { return false }
  faced = bearings(line, margin, line.length() - margin, reach)
  turned = if faced[faced.size - 1] > faced[0] { faced } else { faced.map(bearing => -bearing) }
  var farthest = turned[0]
  for at, degrees in turned {
    lap_ago = turned[max(at - span, 0)]
    if degrees < farthest - least_wave or degrees > lap_ago + full_turn + least_wave {
      return false
    }

    farthest = max(farthest, degrees)
  }

  true
}
