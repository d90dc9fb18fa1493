// Tells whether a line travels. It's judged from the line itself and not from its pieces, since
// tight teeth can be cut and rounded to look as if they stood still.
import ./geometry { Point, centroid }
import ./line { Line }
import ./numbers { mean }

// A line travels if it has three rounds, each 5 steps on, and the last is 20 steps from the first.
// These are a little lower, for measuring.
const fewest_rounds = 2.85
const least_shift = 4.7
const least_distance = 19.0

// The line's heading is judged over this many steps.
const reach = 4

// A line repeats after a slide that leaves it no more than this share as unlike itself as shorter
// slides do.
const most_unlike = 0.4

// A round that's turned by more degrees than this hasn't just been moved on.
const most_turned = 9.0

// As in a fit, a hook or a tail may be left out. These are the shares of the line at each end.
const trims = [(0.0, 0.0), (0.125, 0.125), (0.25, 0.0), (0.0, 0.25)]

// The rounds change in size if the first or the last is this many times as spread out as the other.
const least_change = 1.08

// Each round has about this many steps, and is moved on from the one before by `shift`.
pub data Travel { round: Int, shift: Point, changes_size: Bool }

pub fn travel_of(line: Line) -> Travel? {
  headings = List.filled_by(line.points.size - reach, at => line.at(at + reach) - line.at(at))
  for round in round_lengths(headings) {
    if turn_after(headings, round).abs() > most_turned { continue }
    for shares in trims {
      head = (shares.0 * F64(line.length())).to_int_clamped()
      tail = (shares.1 * F64(line.length())).to_int_clamped()
      points = line.points[head..line.points.size - tail]
      shift = shift_of(points, round) else continue
      if shift.distance_to(Point {}) >= least_shift {
        (first, last) = (spread(points[..round]), spread(points[points.size - round..]))
        return Travel {
          round,
          shift,
          changes_size: max(first, last) > least_change * min(first, last),
        }
      }

      // Two rounds may count as one, as a long tooth and a short one do, but no more than two.
      if shift.distance_to(Point {}) < least_shift / 2.0 { return none }
    }
  }

  none
}

fn spread(points: [Point]) -> F64 {
  middle = centroid(points)
  mean(points.map(point => point.distance_to(middle)))
}

// The numbers of steps after which the headings come round again, from the least up.
fn round_lengths(headings: [Point]) -> List<Int> {
  misses = List.filled_by(headings.size * 2 / 5, slide => miss_after(headings, slide))
  var rounds = List<Int>()
  for slide in 2 * reach..misses.size {
    nearby = misses[slide * 5 / 6..min(slide * 7 / 6 + 1, misses.size)]
    if nearby.all(miss => miss >= misses[slide])
        and misses[slide] < most_unlike * mean(misses[..slide]) {
      rounds.push(slide)
    }
  }

  rounds
}

// A few hundred places are enough to compare, however long the line is.
fn miss_after(headings: [Point], slide: Int) -> F64 {
  var total = 0.0, count = 0.0
  for at in slide..headings.size by 1 + headings.size / 400 {
    (x, y) = (headings[at].x - headings[at - slide].x, headings[at].y - headings[at - slide].y)
    total += x * x + y * y
    count += 1.0
  }

  total / count
}

// The degrees by which the line has turned, on average, since this many steps before.
fn turn_after(headings: [Point], slide: Int) -> F64 {
  var across = 0.0, along = 0.0
  for at in slide..headings.size {
    (before, now) = (headings[at - slide], headings[at])
    across += before.x * now.y - before.y * now.x
    along += before.x * now.x + before.y * now.y
  }

  across.atan2(along).to_degrees()
}

// How far each round is moved on, if they're all moved alike and get far enough. It goes by their
// middles, which don't depend on where in a round the line begins.
fn shift_of(points: [Point], round: Int) -> Point? {
  rounds = F64(points.size) / F64(round)
  if rounds < fewest_rounds { return none }
  moves = rounds.round().to_int_clamped() - 1
  middles = List.filled_by(moves + 1, i => {
    from = (points.size - round) * i / moves
    centroid(points[from..from + round])
  })

  (first, last) = (middles[0], middles[moves])
  (way, distance) = (first.bearing_to(last), first.distance_to(last))
  if distance < least_distance { return none }

  // A hand slips more in a larger round, however little that moves on.
  (usual, slip) = (distance / F64(moves), 0.03 * F64(round))
  for i in 1..=moves {
    is_even = ((middles[i] - middles[i - 1]).along(way) - usual).abs() <= 0.5 * usual + slip
    is_in_line = (middles[i] - first).along(way + 90.0).abs() <= 0.05 * distance + slip
    if not (is_even and is_in_line) { return none }
  }

  (last - first) / (rounds - 1.0)
}
