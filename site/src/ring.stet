// Tells whether a line is a ring, which keeps turning the same way, goes once round and meets its
// own beginning.
import ./cuts { bearings, least_wave }
import ./geometry { Bounds, Point, centroid, shortest_turn }
import ./homecoming { steps_to_home }
import ./line { Line }

// Bearings are judged from this many steps either side, so that a shake isn't taken for a turn.
const reach = 4

// The pen may flick as it lands or lifts. This share of a lap at each end is taken for wobble.
const longest_flick = 0.03

const full_turn = 360.0

// The number of steps after which a ring is back at its beginning. It's none for any other line.
pub fn ring_lap(line: Line) -> Int? {
  // A line is only taken for a ring if its last quarter comes back to within a tenth of its size,
  // and a step.
  claim if result is some(steps) { line.length() * 3 / 4 <= steps <= line.length() }
  claim if result is some(steps) {
    line.at(steps).distance_to(line.at(0)) - 1.0
      <= 0.1 * max(Bounds.around(line.points).width(), Bounds.around(line.points).height())
  }

  lap = try steps_to_home(line)
  if goes_once_round(line.points[..=lap]) and keeps_turning(line, lap) { lap } else { none }
}

// This is as seen from the middle, so a line that goes to and fro is a lap each time it comes back.
fn goes_once_round(lap: [Point]) -> Bool {
  middle = centroid(lap)
  var degrees = 0.0
  for i in 1..lap.size {
    degrees += shortest_turn(middle.bearing_to(lap[i]) - middle.bearing_to(lap[i - 1])).abs()
  }

  degrees < 1.5 * full_turn
}

// Whether the line turns just one way, and by no more than a full turn in any lap's length of it,
// apart from wobble. Part of a star or a coil can brush its own beginning, but it turns farther.
fn keeps_turning(line: Line, lap: Int) -> Bool {
  margin = reach + (longest_flick * F64(lap)).to_int_clamped()
  span = lap - 2 * margin
  if span <= 0 { return false }
  faced = bearings(line, margin, line.length() - margin, reach)
  turned = if faced[faced.size - 1] > faced[0] { faced } else { faced.map(bearing => -bearing) }
  var farthest = turned[0]
  for at, degrees in turned {
    lap_ago = turned[max(at - span, 0)]
    if degrees < farthest - least_wave or degrees > lap_ago + full_turn + least_wave {
      return false
    }

    farthest = max(farthest, degrees)
  }

  true
}
