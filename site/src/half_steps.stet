// A child may begin or stop partway through a walk, which leaves half a step at that end of the
// line. It's only known by being shorter than others of its beat. There are three tests of that,
// since a wrong answer costs something different in each.
import ./rhythms { most_echo }
import ./walks { Walk }

// This one is generous, since the beat is still tried with the walk left in.
fn may_be_half_of(end: Walk, other: Walk) -> Bool { end.length() < 0.8 * other.length() }

// This one is strict, since it's used to rule out growth. The first of some walks that really grow
// is shorter than the next too.
pub fn is_plainly_half_of(end: Walk, next: Walk) -> Bool { end.length() < 0.66 * next.length() }

// This one goes by a rhythm's own limit and measure. So it lets off just the walk that would
// otherwise spoil the rhythm.
pub fn is_too_short_to_echo(end: Walk, next: Walk) -> Bool {
  most_echo * end.steps() < next.steps()
}

// The beat has at least two walks.
pub fn without_half_steps(beat: [Walk], is_half_of: fn(Walk, Walk) -> Bool) -> List<Walk> {
  last = beat.size - 1
  head = beat[0].is_at_end and is_half_of(beat[0], beat[1])
  tail = beat[last].is_at_end and is_half_of(beat[last], beat[last - 1])
  beat[Int(head)..beat.size - Int(tail)].list()
}

// The beat as it is, and then without each walk that may be half a step, and without both. Such a
// walk is compared with the next two, since long and short may take turns.
pub fn with_and_without_half_steps(beat: [Walk]) -> List<List<Walk>> {
  may_drop = [beat.list(), beat.reversed()].map(inward => {
    inward[0].is_at_end and inward.first_items(3).any(walk => may_be_half_of(inward[0], walk))
  })

  var found = List<List<Walk>>()
  for head in 0..=Int(may_drop[0]) {
    for tail in 0..=Int(may_drop[1]) { found.push(beat[head..beat.size - tail]) }
  }

  found
}
