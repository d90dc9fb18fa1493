// Finds places to cut a line. No one way suits both a staircase and a wave, so this offers several,
// and the recipes that come of them compete.
import ./geometry { shortest_turn }
import ./line { Line, corner_blur }

// A cut is a number of steps from the start of the line.
pub type Cuts = List<Int>

// A hand rounds off a corner more in a large drawing, so corners are looked for at several sizes.
const corner_reaches = [3, 5, 8, 13]
pub const least_corner = 35.0

// A petal or a spiral may have kinks in it, so they only end at a corner of this many degrees.
const least_cusp = 65.0

// A bend has to come back by this many degrees to count as a wave, and not a wobble.
pub const least_wave = 40.0

// Each pair is how far a loop turns between cuts, and the bearing of one of the cuts.
const loop_cuts = [
  (90.0, 0.0), (90.0, 30.0), (90.0, 60.0),
  (180.0, 0.0), (180.0, 45.0), (180.0, 90.0), (180.0, 135.0),
]

// A smooth run is shared out into pieces that each turn by about one of these.
const even_sweeps = [60.0, 90.0, 120.0, 180.0]

pub fn ways_to_cut(line: Line) -> List<Cuts> {
  sharp = sharp_corners(line)
  cusps = sharp.filter(at => line.turn_at(at, 3).abs() >= least_cusp)
  var ways = corner_reaches.map(reach => corners(line, reach))
  ways.extend([sharp, cusps])
  ways.push(cut_between(line, sharp, bearings => changes_of_bend(bearings, flank: 18.0)))
  for (sweep, phase) in loop_cuts {
    ways.push(cut_between(line, cusps, bearings => compass_points(bearings, sweep, phase)))
  }

  Set.of(ways.map(cuts => moved_onto(cuts, sharp))).keys()
}

// A piece's kink overlooks a corner that's just inside it, so a short walk with one would pass for
// a curve. A cut that's so near to a sharp corner is moved onto it.
fn moved_onto(cuts: [Int], sharp: [Int]) -> Cuts {
  moved = cuts.map(at => {
    nearest = sharp.min_by(corner => (corner - at).abs()) else return at
    if (nearest - at).abs() <= corner_blur { nearest } else { at }
  })

  Set.of(moved).keys()
}

// The usual ways can run through the middles of curves, which blurs their sizes. These cut a wave
// right where it's steepest, and a spiral or an oval in step with its ends, whatever its slant.
pub fn exact_ways_to_cut(line: Line) -> List<Cuts> {
  sharp = sharp_corners(line)
  var ways: List<Cuts> = [
    cut_between(line, sharp, bearings => changes_of_bend(bearings, flank: 1.0)),
  ]
  for sweep in even_sweeps {
    // A run may begin or end with half a curve, so it's cut in halves, and every other cut is kept.
    for first in 0..2 {
      ways.push(cut_between(line, sharp, bearings => {
        halves = even_shares(bearings, sweep / 2.0)
        List.filled_by((halves.size - first).ceil_div(2), i => halves[first + 2 * i])
      }))
    }
  }

  Set.of(ways).keys()
}

// The points where the line turns well, and more than anywhere else within reach.
pub fn corners(line: Line, reach: Int) -> Cuts {
  turns = List.filled_by(line.points.size, at => line.turn_at(at, reach).abs())
  var cuts = Cuts()
  for at in 3..line.length() - 2 {
    nearby = turns[max(at - reach, 3)..min(at + reach, line.length() - 2)]
    is_peak = turns[at] >= least_corner and nearby.all(turn => turn <= turns[at])
    if is_peak and at - (cuts.last() else -reach) >= reach { cuts.push(at) }
  }

  cuts
}

// A corner looks as sharp from close up as from far off, but a curve flattens out.
pub fn sharp_corners(line: Line) -> Cuts {
  corners(line, 3).filter(at => line.turn_at(at, 3).abs() >= 0.65 * line.turn_at(at, 9).abs())
}

// Keeps the corners, and adds the cuts that `find` makes in each smooth run between them. It's
// given the run's bearing at each step.
fn cut_between(line: Line, sharp: [Int], find: fn([F64]) -> Cuts) -> Cuts {
  reach = 4
  var cuts = Cuts(), from = 0
  for to in sharp + [line.length()] {
    first = from + reach
    for at in find(bearings(line, first, to - reach, reach)) { cuts.push(first + at) }
    if to < line.length() { cuts.push(to) }
    from = to
  }

  cuts
}

// The bearings keep counting past 360, so that they never jump.
pub fn bearings(line: Line, from: Int, to: Int, reach: Int) -> List<F64> {
  var found = List<F64>()
  for at in from..to {
    last = found.last() else 0.0
    found.push(last + shortest_turn(line.bearing_at(at, reach) - last))
  }

  found
}

// The places where the line stops bending one way and starts bending the other.
fn changes_of_bend(bearings: [F64], flank: F64) -> Cuts {
  var cuts = Cuts(), lowest = 0, highest = 0, side = 0
  for at, bearing in bearings {
    if bearing > bearings[highest] { highest = at }
    if bearing < bearings[lowest] { lowest = at }
    if side >= 0 and bearing < bearings[highest] - least_wave {
      if has_bent_before(bearings, highest) { cuts.push(middle_of_flank(bearings, highest, flank)) }
      (side, lowest) = (-1, at)
    } else if side <= 0 and bearing > bearings[lowest] + least_wave {
      if has_bent_before(bearings, lowest) { cuts.push(middle_of_flank(bearings, lowest, flank)) }
      (side, highest) = (1, at)
    }
  }

  last = if side > 0 { highest } else { lowest }
  if side != 0
      and bearings[last..].any(bearing => (bearing - bearings[last]).abs() > least_wave / 2.0) {
    cuts.push(middle_of_flank(bearings, last, flank))
  }

  cuts
}

fn has_bent_before(bearings: [F64], at: Int) -> Bool {
  bearings[..at].any(bearing => (bearing - bearings[at]).abs() > least_wave / 2.0)
}

// A wave's side is nearly straight, so its steepest point could be anywhere along it. The side
// reaches as far as it stays within `flank` degrees of that.
fn middle_of_flank(bearings: [F64], steepest: Int, flank: F64) -> Int {
  var from = steepest, to = steepest
  while from > 0 and (bearings[from - 1] - bearings[steepest]).abs() < flank { from -= 1 }
  while to < bearings.size - 1 and (bearings[to + 1] - bearings[steepest]).abs() < flank { to += 1 }

  (from + to) / 2
}

// The places where the line's bearing passes `phase`, or any whole number of sweeps from it. A line
// that wobbles across one of them is only cut the first time, and a straight one isn't cut at all.
fn compass_points(bearings: [F64], sweep: F64, phase: F64) -> Cuts {
  if (bearings.max() else 0.0) - (bearings.min() else 0.0) < least_wave / 2.0 { return [] }
  sectors = bearings.map(bearing => ((bearing - phase) / sweep).floor())
  var cuts = Cuts(), last_crossed: F64? = none
  for at in 1..sectors.size {
    crossed = max(sectors[at - 1], sectors[at])
    if sectors[at] != sectors[at - 1] and last_crossed != crossed {
      cuts.push(at)
      last_crossed = crossed
    }
  }

  cuts
}

// Cuts a run into pieces that all turn alike. Its bearings stop short of its ends, and the
// outermost may feel a corner, so those of the ends are reckoned from 6 and 12 steps in.
fn even_shares(bearings: [F64], sweep: F64) -> Cuts {
  if bearings.size <= 8 { return [] }
  last = bearings.size - 1
  (from, to) = (2.0 * bearings[2] - bearings[8], 2.0 * bearings[last - 1] - bearings[last - 7])
  count = ((to - from).abs() / sweep).round()
  var cuts = Cuts()
  for at, bearing in bearings {
    next = F64(cuts.size + 1)
    if next < count and (bearing - from) / (to - from) >= next / count { cuts.push(at) }
  }

  cuts
}
