// Finds the walks that plainly change in size, and tells whether a recipe shows that. A fit
// forgives a hand so much that it would forgive these too. They're found once, for the whole line,
// so that no recipe can get round them by cutting it elsewhere or leaving some of it out.
import ./geometry { Arc }
import ./line { Piece }
import ./numbers { by_beat, mean, trend }
import ./reading { Reading, longest_period }
import ./rhythms { longs_and_shorts, repeats_its_sizes }

// The limit is half as long again. These are a little lower, since a walk's ends can't be placed
// exactly, and least of all on a curve.
const least_growth = 1.46
const least_curved_growth = 1.34

// This is enough for a walk that keeps pace with one that's over the limit.
const least_growth_alongside = 1.15

// Long and short are seen at least four times, so a wobble is less likely to pass for them. This is
// low enough for most wobbly oblongs of 60 by 90. Curves need more, or a lopsided circle would be
// an oval.
const least_contrast = 1.25
const least_curved_contrast = 1.33

// A longer round has more pairs of walks that could differ by chance, so it takes more.
const least_contrast_in_round = 1.4

// A walk that bends by this many degrees is a curve.
const least_bend = 40.0

// `from` and `to` are steps along the line. A walk at either end of the line may be unfinished.
data Walk { from: Int, to: Int, length: F64, bend: F64, is_at_end: Bool }

// Walks that shrink count as growth.
pub type Kind = growth | long_and_short

pub type Change { pub readonly kind: Kind, walks: List<Walk> }

pub fn plain_changes(reading: Reading) -> List<Change> {
  walks = walks_in(reading.pieces)
  least = if are_curved(walks) { least_curved_contrast } else { least_contrast_in_round }
  in_round = longs_and_shorts(reading, least)
    .map(pieces => { Change { kind: :long_and_short, walks: walks_in(pieces) } })

  changes = changes_along(walks, reading.period) + in_round
  if repeats_its_sizes(reading) {
    changes.filter(change => change.kind != :growth)
  } else {
    changes
  }
}

fn walks_in(pieces: [Piece]) -> List<Walk> {
  List.filled_by(pieces.size, i => Walk {
    from: pieces[i].from,
    to: pieces[i].to(),
    length: pieces[i].arc.length,
    bend: pieces[i].arc.bend.abs(),
    is_at_end: i == 0 or i == pieces.size - 1,
  })
}

// Each walk is compared with the next, then with the next but one, and so on.
fn changes_along(walks: [Walk], period: Int) -> List<Change> {
  var changes = List<Change>(), round = period
  for apart in 1..=min(walks.size / 2, longest_period) {
    beats = by_beat(walks, apart)
    least = if apart <= period and are_curved(walks) { least_curved_growth } else { least_growth }
    if apart % round == 0 {
      in_beats = changes_in_round(beats, least)
      found = in_beats.filter_map(change => change)
      is_tidy =
        not List.filled_by(apart, i => in_beats[i] is not none or is_steady(beats[i])).has(false)

      // Among uneven walks, every third or fourth may line up by chance.
      if found.is_empty() or not (is_tidy or apart <= max(period, 2)) { continue }
      changes.extend(found)

      // Long walks may yet grow, but from here on they're only compared with other long ones.
      if found.any(change => change.kind == :long_and_short) {
        round = 2 * apart
      } else if is_tidy {
        break
      }
    } else if period % apart == 0 {
      changes.extend(beats.filter_map(beat => shared_change(beat, period / apart, least)))
    }
  }

  changes
}

// Gives the change in each beat. Once one plainly grows, so does any that keeps pace with it, even
// if it was only drawn twice.
fn changes_in_round(beats: [List<Walk>], least: F64) -> List<Change?> {
  plain = beats.map(beat => change_in(beat, 3, least))
  paces = plain.filter(change => change?.kind == :growth).filter_map(change => change?.pace())
  List.filled_by(beats.size, i => {
    if plain[i] is not none { return plain[i] }
    walks = try without_half_steps(beats[i]).first_where(walks => {
      grows_evenly(walks, least_growth_alongside) and paces.any(pace => keeps_pace(walks, pace))
    })

    Change { kind: :growth, walks }
  })
}

// Several cards can share a change, as a zigzag's ups and downs do, if they bend alike. Each has to
// be drawn twice, and take its part in any growth.
fn shared_change(beat: [Walk], cards: Int, least: F64) -> Change? {
  if beat.any(a => beat.any(b => a.bend > b.bend + 20.0)) { return none }
  change = try change_in(beat, 2 * cards, least)
  if change.kind == :growth
      and not by_beat(change.walks, cards).all(own => keeps_pace(own, F64(cards) * change.pace())) {
    return none
  }

  change
}

// It takes at least `fewest` walks to show a change.
fn change_in(beat: [Walk], fewest: Int, least: F64) -> Change? {
  for walks in without_half_steps(beat).filter(walks => walks.size >= fewest) {
    // Half a step and then some steady walks can look like growth, but not once it's left out.
    last = walks.size - 1
    whole = walks[
      Int(is_half_of(walks[0], walks[1]))..=last - Int(is_half_of(walks[last], walks[last - 1]))
    ]
    if grows_evenly(walks, least) and keeps_pace(whole, pace_of(walks)) {
      return Change { kind: :growth, walks }
    }

    if take_turns(walks) { return Change { kind: :long_and_short, walks } }
  }

  none
}

fn is_half_of(end: Walk, next: Walk) -> Bool { end.is_at_end and end.length < 0.66 * next.length }

// The walks as they are, and then without any at the line's ends that's short enough to be
// unfinished.
fn without_half_steps(walks: [Walk]) -> List<List<Walk>> {
  may_drop = [walks.list(), walks.reversed()].map(inward => {
    inward[0].is_at_end and inward.first_items(3).any(walk => inward[0].length < 0.8 * walk.length)
  })

  var found = List<List<Walk>>()
  for head in 0..=Int(may_drop[0]) {
    for tail in 0..=Int(may_drop[1]) { found.push(walks[head..walks.size - tail]) }
  }

  found
}

fn are_curved(walks: [Walk]) -> Bool { walks.count(walk => walk.bend >= least_bend) >= 3 }

fn is_steady(beat: [Walk]) -> Bool {
  without_half_steps(beat).any(walks => {
    walks.all(a => walks.all(b => a.length <= max(1.2 * b.length, b.length + 3.0)))
  })
}

// Whether the lengths lie near a straight line, one end of which is `least` times the other, to
// within a step. The more there are, the farther they may stray without its being chance.
fn grows_evenly(walks: [Walk], least: F64) -> Bool {
  (count, pace, usual) = (F64(walks.size), pace_of(walks), mean(walks.map(walk => walk.length)))
  change = pace.abs() * (count - 1.0)
  errors = List.filled_by(walks.size, i => {
    (usual + pace * (F64(i) - (count - 1.0) / 2.0) - walks[i].length).abs()
  })

  usual + change / 2.0 + 1.0 > least * (usual - change / 2.0)
    and mean(errors) <= change * min(0.055 * count.sqrt(), 0.15)
}

fn take_turns(walks: [Walk]) -> Bool {
  if walks.size < 4 { return false }
  least = if are_curved(walks) { least_curved_contrast } else { least_contrast }
  halves = by_beat(walks.map(walk => walk.length), 2)
  are_longer(halves[0], halves[1], least) or are_longer(halves[1], halves[0], least)
}

fn are_longer(longs: [F64], shorts: [F64], least: F64) -> Bool {
  longs.all(long => shorts.all(short => long > least * short))
}

// How many steps each walk adds to the one before.
fn pace_of(walks: [Walk]) -> F64 { trend(walks.map(walk => walk.length)) }

fn Change.pace(self) -> F64 { pace_of(@walks) }

fn keeps_pace(walks: [Walk], pace: F64) -> Bool { (pace_of(walks) - pace).abs() < 0.3 * pace.abs() }

// For each beat of a round, whether all of its pieces lie on walks that grow.
pub fn growing_beats(changes: [Change], pieces: [Piece], period: Int) -> List<Bool> {
  growing = changes.filter(change => change.kind == :growth).flat_map(change => change.walks)
  lie_on_growth =
    pieces.map(piece => growing.any(walk => walk.from <= (piece.from + piece.to()) / 2 <= walk.to))
  by_beat(lie_on_growth, period).map(beat => not beat.has(false))
}

// The length of one of the child's walks, that of the tortoise's at the same place, and its beat.
data Sizes { drawn: F64, walked: F64, beat: Int }

// `arcs` are a recipe's walks, one for each piece. `grown` tells, for each beat, whether its card
// grows, and stands only for walks that do.
pub fn Change.is_shown_by(self, pieces: [Piece], arcs: [Arc], grown: [Bool]) -> Bool {
  claim if result and @kind == :growth { grown.has(true) }
  claim if result and @kind == :long_and_short { grown.size >= 2 }

  var sizes = List<Sizes>()
  for walk in @walks {
    at = pieces.find_where(piece => piece.from <= (walk.from + walk.to) / 2 <= piece.to())
      else continue

    // A straight walk's size isn't in doubt, so a recipe can't clip it and show less of a change.
    if walk.bend < least_bend and pieces[at].arc.length < walk.length - 4.0 { return false }
    sizes.push(Sizes {
      drawn: walk.length,
      walked: max(arcs[at].length, 1.0),
      beat: at % grown.size,
    })
  }

  match @kind {
    :growth => sizes.size >= 2 and sizes.all(size => grown[size.beat]) and keeps_up(sizes)
    :long_and_short => sizes.size >= 4 and are_told_apart(sizes)
  }
}

// No card stands for both a long walk and a short one, even by growing from one to the other. Nor
// will a card for just part of a walk do, since the parts could add up to one size.
fn are_told_apart(sizes: [Sizes]) -> Bool {
  halves = by_beat(sizes, 2)
  sizes.all(size => size.walked >= 0.7 * size.drawn)
    and halves[0].all(a => halves[1].all(b => a.beat != b.beat and keeps_up([a, b])))
}

// Whether the tortoise's walks change the same way as the child's, and by most of as much. It goes
// by ratios, since a recipe may tell a curve in halves that was read in quarters.
fn keeps_up(sizes: [Sizes]) -> Bool {
  trend(sizes.map(size => size.walked.ln())) / trend(sizes.map(size => size.drawn.ln())) >= 0.6
}
