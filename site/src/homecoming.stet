// Tells whether a line comes back to where it began. Rings and laps are both judged from this.
import ./geometry { Bounds, Point, centroid, slice_area }
import ./line { Line }

// A line may miss its beginning, or stray from its first lap, by this share of its width or height,
// whichever is greater.
const most_missed = 0.1

// It may run on past its beginning for this share of a lap.
pub const most_run_on = 0.125

// A line has left its beginning once it's this many times as far off as counts for a return, so
// that a wobble at that limit isn't taken for one.
pub const least_away = 1.5

// How many steps the line may miss or stray by.
pub fn leeway_of(line: Line) -> F64 {
  bounds = Bounds.around(line.points)
  most_missed * max(bounds.width(), bounds.height())
}

// `gaps` are how far the line is from its beginning at each step. Each time that it has been over
// `far` away, and comes back to within `near`, this has the step at which it's nearest.
pub fn returns(gaps: [F64], near: F64, far: F64) -> List<Int> {
  var found = List<Int>(), is_away = false
  for at, gap in gaps {
    if gap > far {
      is_away = true
    } else if is_away and gap <= near {
      found.push(at)
      is_away = false
    } else if not is_away and found.last() is some(nearest) and gap < gaps[nearest] {
      found[found.size - 1] = at
    }
  }

  found
}

// Whether the line is back at its beginning at its end, and hasn't been back and gone away before.
// It may turn either way, as a heart does.
pub fn comes_home_once(line: Line) -> Bool {
  lap = steps_to_home(line) else return false
  (near, run_on) = (leeway_of(line), line.length() - lap)

  // A slice only measures a run that goes on round the outline, and not one that cuts across it.
  goes_round = line.at(line.length()).distance_to(line.at(run_on)) <= 2.0 * near
  if F64(run_on - 1) > most_run_on * F64(lap) and not goes_round { return false }

  // A return lets the line grow, so it has to be plain. It's held to the bare leeway, and the step
  // that's allowed for measuring is added to how far the line has to go away.
  gaps = line.points[..lap].map(point => point.distance_to(line.at(0)))
  far = least_away * near + 1.0
  first = returns(gaps, near, far).first() else return true
  not gaps[first..].any(gap => gap > far)
}

// This is none unless the line ends at its beginning, or misses or runs on by only a little. A
// line's end is only known to within a step, so each limit allows one more.
pub fn steps_to_home(line: Line) -> Int? {
  lap = nearest_return(line)
  is_home = line.at(lap).distance_to(line.at(0)) - 1.0 <= leeway_of(line)
    and is_little_of_lap(line.points[lap + 1..], line.points[..=lap])
  if is_home { lap } else { none }
}

// Where the last quarter of the line comes nearest to its beginning.
fn nearest_return(line: Line) -> Int {
  var nearest = line.length()
  for at in line.length() * 3 / 4..line.length() {
    if line.at(at).distance_to(line.at(0)) < line.at(nearest).distance_to(line.at(0)) {
      nearest = at
    }
  }

  nearest
}

// On an oval, an eighth of the way along the line isn't the same as an eighth slice of the area.
// Either may be meant, so either will do.
fn is_little_of_lap(run_on: [Point], lap: [Point]) -> Bool {
  middle = centroid(lap)
  F64(run_on.size - 1) <= most_run_on * F64(lap.size - 1)
    or slice_area(run_on, middle) < most_run_on * slice_area(lap, middle)
}
