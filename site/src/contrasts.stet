// Finds long and short. There are two ways to look for it, and each ends with a list of walks that
// are long and short in turn. `take_turns` looks at a beat that's already such a list, however
// much it wobbles. `contrasts_in` needs sizes that come round again, but compares any two beats.
import ./geometry { shortest_turn }
import ./numbers { by_beat }
import ./rhythms { Rhythm }
import ./walks { Form, Walk, are_curved }

// The limit is half as long again. But long and short are seen at least four times, so a wobble is
// unlikely to pass for them. This is low enough for most wobbly oblongs of 60 by 90.
const least_contrast = 1.25

// Curves need more, or a lopsided circle would be an oval.
const least_curved_contrast = 1.33

// So do a rhythm's straight walks, since it has more pairs that could differ by chance.
const least_rhythm_contrast = 1.4

// Two walks with a blunt corner may be shown as one curve, unless they're all but at the limit.
const least_blunt_contrast = 1.46

// Two of a rhythm's walks may also differ by this many steps just from where they were cut.
const most_miscut = 2.5

// Rhythms are as steady as each other if their wobbles are within about this.
const wobble_step = 0.05

// A walk is a true arc if its gap is at most this share of its steps.
const most_gap = 0.003

// Two walks face the same way if they're within this many degrees.
const most_askew = 25.0

// A rhythm is in a row if each round is moved on by this many steps.
const least_shift = 20.0

// Nothing has checked that these walks keep their sizes, so every long one is held against every
// short one.
pub fn take_turns(walks: [Walk]) -> Bool {
  if walks.size < 4 { return false }
  least = if are_curved(walks) { least_curved_contrast } else { least_contrast }
  halves = by_beat(walks.map(walk => walk.length()), 2)
  are_longer(halves[0], halves[1], least) or are_longer(halves[1], halves[0], least)
}

fn are_longer(longs: [F64], shorts: [F64], least: F64) -> Bool {
  longs.all(long => shorts.all(short => long > least * short))
}

// There's a list for each two beats of which one is longer every time. It goes by the steadiest
// rhythm that has any, since a shorter one may mix two sizes in a beat.
pub fn contrasts_in(rhythms: [Rhythm], is_curved: Bool) -> List<List<Walk>> {
  usual = if is_curved { least_curved_contrast } else { least_rhythm_contrast }
  for rhythm in rhythms.sorted_by(it => (it.wobble / wobble_step).to_int_clamped()) {
    found = contrasts_between_beats(rhythm, usual)
    if not found.is_empty() { return found }
  }

  []
}

fn contrasts_between_beats(rhythm: Rhythm, usual: F64) -> List<List<Walk>> {
  beats = rhythm.beats.filter(beat => beat.size >= 2)
  flow = flow_of(rhythm)
  var found = List<List<Walk>>()
  for longs in beats {
    for shorts in beats {
      if not is_longer_each_round(longs, shorts, usual) { continue }
      (long, short) = (typical_of(longs), typical_of(shorts))
      is_contrast = match pairing(long.form, short.form) {
        :plain => true
        :blunt => is_longer_each_round(longs, shorts, least_blunt_contrast)
        :flowing => flow == :true_arcs or (flow == :row and face_alike(long, short))
        :unlike => false
      }

      if is_contrast { found.push(in_turn(longs, shorts)) }
    }
  }

  found
}

// A rhythm's beats are known to keep their sizes, so a walk is only held against its own round's.
fn is_longer_each_round(longs: [Walk], shorts: [Walk], least: F64) -> Bool {
  for i in 0..min(longs.size, shorts.size) {
    short = shorts[i].steps()
    if longs[i].steps() < max(least * short, short + most_miscut) { return false }
  }

  true
}

// A beat's shape is judged from a walk that isn't at an end of the line.
fn typical_of(beat: [Walk]) -> Walk { beat[Int(beat[0].is_at_end)] }

fn in_turn(longs: [Walk], shorts: [Walk]) -> List<Walk> {
  List.filled_by(2 * min(longs.size, shorts.size), i => {
    if i % 2 == 0 { longs[i / 2] } else { shorts[i / 2] }
  })
}

type Pairing = plain | blunt | flowing | unlike

// A kinked walk is really two, so it has no size to compare. One with a blunt corner may be shown
// as part of a curve, so it's only held apart from straight walks.
table pairing(one: Form, other: Form) -> Pairing {
  :kinked   | _                   => :unlike
  _         | :kinked             => :unlike
  :blunt    | :blunt or :straight => :blunt
  :straight | :blunt              => :blunt
  :blunt    | _                   => :unlike
  _         | :blunt              => :unlike
  :flowing  | _                   => :flowing
  _         | :flowing            => :flowing
  _         | _                   => :plain
}

// A flowing curve could have been cut anywhere, unless its walks are all true arcs. So the top of a
// loop isn't a shorter walk than its side. It can only be compared with the top of another loop,
// and that takes a row of them.
type Flow = true_arcs | row | loose

fn flow_of(rhythm: Rhythm) -> Flow {
  inner = rhythm.walks[1..rhythm.walks.size - 1]
  if inner.all(walk => walk.gap <= most_gap * walk.steps()) { return :true_arcs }
  (first, next) = (rhythm.walks[1], rhythm.walks[1 + rhythm.beats.size])
  is_moved_on = first.arc.start.distance_to(next.arc.start) >= least_shift
  if is_moved_on and face_alike(first, next) { :row } else { :loose }
}

fn face_alike(one: Walk, other: Walk) -> Bool {
  shortest_turn(one.arc.chord_bearing() - other.arc.chord_bearing()).abs() <= most_askew
}
