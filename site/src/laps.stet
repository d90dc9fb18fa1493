// Tells whether a line goes round one outline twice or more.
import ./geometry { Point, centroid, slice_area }
import ./homecoming { least_away, leeway_of, returns }
import ./line { Line, corner_blur }

// If a walk ends half as long again, one of the first and last laps goes round some 1.3 times the
// area that the other does, or more. This is a little lower, for measuring.
const least_change = 1.2

// The points are those of the first lap, and `leeway` is how many steps anything may stray from it.
// `lap` is the number of steps in an average lap.
pub data Outline { points: List<Point>, leeway: F64, lap: F64, changes_size: Bool }

// As with a ring, the last lap may stop a little short, and each limit allows one more step.
pub fn outline_of(line: Line) -> Outline? {
  leeway = leeway_of(line)
  for steps in lap_ends(line, leeway) {
    points = line.points[..steps]
    progress = steps_along(points, line, 3.0 * leeway + 1.0) else continue
    covered = progress[line.length()]
    if F64(2 * steps - covered) > 2.0 * leeway + 1.0 { continue }

    // A wobbly lap has no exact end, so it may be taken to run on a little.
    run_on = line.points.first_items(steps + (2.0 * leeway).to_int_clamped())
    if not keeps_near(line.points, run_on, leeway + 1.0) { continue }
    last_lap = line.points[progress.partition_point(along => along < covered - steps)..]
    (first, last) = (slice_area(points, centroid(points)), slice_area(last_lap, centroid(last_lap)))
    return Outline {
      points,
      leeway,
      lap: F64(line.length() * steps) / F64(covered),
      changes_size: max(first, last) > least_change * min(first, last),
    }
  }

  none
}

// The steps at which the first lap may end. Each is checked afterward, so it needn't be as near as
// a line that comes home. But the line has to be going the way that it set off, or it's just
// crossing its beginning.
fn lap_ends(line: Line, leeway: F64) -> List<Int> {
  gaps = List.filled_by(line.points.size, at => line.gap_between(at + corner_blur, corner_blur))
  near = 2.0 * leeway + 1.0
  returns(gaps, near, least_away * near)
}

// Goes round and round the lap beside the line, never turning back, and gives the steps that
// it has taken at each point. It's none if the line gets out of reach, as one does that only
// wanders about near the lap.
fn steps_along(lap: [Point], line: Line, reach: F64) -> List<Int>? {
  var progress = List<Int>(), steps = 0
  for point in line.points {
    gaps = List.filled_by(reach.to_int_clamped(2), ahead => {
      (ahead, lap[(steps + ahead) % lap.size].distance_to(point))
    })

    (ahead, gap) = try gaps.min_by(((_, gap)) => gap.ordered_bits())
    if gap > reach { return none }
    steps += ahead
    progress.push(steps)
  }

  progress
}

// Whether each of the points is within `limit` of some point of the lap. The search for each goes
// on from where the last one ended, so it's quick if they run the same way.
pub fn keeps_near(points: [Point], lap: [Point], limit: F64) -> Bool {
  claim if result {
    every point in points {
      any other in lap { other.distance_to(point) <= limit }
    }
  }

  var at = 0
  for point in points {
    at = lap[at..].find_where(other => other.distance_to(point) <= limit).map(ahead => at + ahead)
      else (lap.find_where(other => other.distance_to(point) <= limit) else return false)
  }

  true
}
