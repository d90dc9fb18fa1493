// Finds the walks that plainly change in size, and tells whether a recipe shows that. A fit
// forgives a hand so much that it would forgive these too. They're found once, for the whole line,
// so that no recipe can get round them by cutting it elsewhere or leaving some of it out.
import ./contrasts { contrasts_in, take_turns }
import ./geometry { Arc }
import ./half_steps { is_plainly_half_of, with_and_without_half_steps, without_half_steps }
import ./line { Piece }
import ./numbers { by_beat, mean, trend }
import ./reading { longest_period }
import ./rhythms { Rhythm }
import ./walks { Walk, are_curved, walks_in }

// The limit is half as long again. These are a little lower, since a walk's ends can't be placed
// exactly, and least of all on a curve.
const least_growth = 1.46
const least_curved_growth = 1.34

// This is enough for a walk that keeps pace with one that's over the limit.
const least_growth_alongside = 1.15

// Walks that shrink count as growth.
pub type Kind = growth | long_and_short

pub type Change { pub readonly kind: Kind, walks: List<Walk> }

// The pieces' shapes come round again after `period` of them, and their sizes in the rhythms.
pub fn plain_changes(pieces: [Piece], period: Int, rhythms: [Rhythm]) -> List<Change> {
  walks = walks_in(pieces)
  contrasts = contrasts_in(rhythms, are_curved(walks))
  changes_within_round(walks, period)
    + changes_between_rounds(walks, period)
    + contrasts.map(in_turn => Change { kind: :long_and_short, walks: in_turn })
}

// This compares walks that are less than a round apart, and so have different cards.
fn changes_within_round(walks: [Walk], period: Int) -> List<Change> {
  var changes = List<Change>()
  for apart in 1..period {
    if period % apart != 0 { continue }
    for beat in by_beat(walks, apart) {
      if shared_change(beat, period / apart, least_growth_of(walks)) is some(change) {
        changes.push(change)
      }
    }
  }

  changes
}

// This compares each walk with its like in the next round, then in the next but one, and so on.
// Once long and short are found to take turns, it takes twice as many walks to get to the like.
fn changes_between_rounds(walks: [Walk], period: Int) -> List<Change> {
  var changes = List<Change>(), to_like = period
  for apart in period..=min(walks.size / 2, longest_period) {
    if apart % to_like != 0 { continue }
    beats = by_beat(walks, apart)
    in_beats =
      changes_in_beats(beats, if apart == period { least_growth_of(walks) } else { least_growth })
    found = in_beats.filter_map(change => change)
    explains_all =
      not List.filled_by(apart, i => in_beats[i] is not none or is_steady(beats[i])).has(false)

    // Among uneven walks, every third or fourth may line up by chance.
    if found.is_empty() or not (explains_all or apart <= max(period, 2)) { continue }
    changes.extend(found)

    // Long walks may yet grow, so the search goes on.
    if found.any(change => change.kind == :long_and_short) {
      to_like = 2 * apart
    } else if explains_all {
      break
    }
  }

  changes
}

// Curves only get their lower limit when no round is skipped, since it's easier to meet by chance.
fn least_growth_of(walks: [Walk]) -> F64 {
  if are_curved(walks) { least_curved_growth } else { least_growth }
}

// Gives the change in each beat. Once one plainly grows, so does any that keeps pace with it, even
// if it was only drawn twice.
fn changes_in_beats(beats: [List<Walk>], least: F64) -> List<Change?> {
  plain = beats.map(beat => change_in(beat, 3, least))
  paces = plain.filter(change => change?.kind == :growth).filter_map(change => change?.pace())
  List.filled_by(beats.size, i => {
    if plain[i] is not none { return plain[i] }
    walks = try with_and_without_half_steps(beats[i]).first_where(walks => {
      grows_evenly(walks, least_growth_alongside) and paces.any(pace => keeps_pace(walks, pace))
    })

    Change { kind: :growth, walks }
  })
}

// Several cards can share a change, as a zigzag's ups and downs do, if they bend alike. Each has to
// be drawn twice, and take its part in any growth.
fn shared_change(beat: [Walk], cards: Int, least: F64) -> Change? {
  if beat.any(a => beat.any(b => a.bend() > b.bend() + 20.0)) { return none }
  change = try change_in(beat, 2 * cards, least)
  if change.kind == :growth
      and not by_beat(change.walks, cards).all(own => keeps_pace(own, F64(cards) * change.pace())) {
    return none
  }

  change
}

// It takes at least `fewest` walks to show a change.
fn change_in(beat: [Walk], fewest: Int, least: F64) -> Change? {
  for walks in with_and_without_half_steps(beat).filter(walks => walks.size >= fewest) {
    // Half a step and then some steady walks can look like growth, but not once it's left out.
    whole = without_half_steps(walks, is_plainly_half_of)
    if grows_evenly(walks, least) and keeps_pace(whole, pace_of(walks)) {
      return Change { kind: :growth, walks }
    }

    if take_turns(walks) { return Change { kind: :long_and_short, walks } }
  }

  none
}

fn is_steady(beat: [Walk]) -> Bool {
  with_and_without_half_steps(beat).any(walks => {
    walks.all(a => walks.all(b => a.length() <= max(1.2 * b.length(), b.length() + 3.0)))
  })
}

// Whether the lengths lie near a straight line, one end of which is `least` times the other, to
// within a step. The more there are, the farther they may stray without its being chance.
fn grows_evenly(walks: [Walk], least: F64) -> Bool {
  (count, pace, usual) = (F64(walks.size), pace_of(walks), mean(walks.map(walk => walk.length())))
  change = pace.abs() * (count - 1.0)
  errors = List.filled_by(walks.size, i => {
    (usual + pace * (F64(i) - (count - 1.0) / 2.0) - walks[i].length()).abs()
  })

  usual + change / 2.0 + 1.0 > least * (usual - change / 2.0)
    and mean(errors) <= change * min(0.055 * count.sqrt(), 0.15)
}

// How many steps each walk adds to the one before.
fn pace_of(walks: [Walk]) -> F64 { trend(walks.map(walk => walk.length())) }

fn Change.pace(self) -> F64 { pace_of(@walks) }

fn keeps_pace(walks: [Walk], pace: F64) -> Bool { (pace_of(walks) - pace).abs() < 0.3 * pace.abs() }

// For each beat of a round, whether all of its pieces lie on walks that grow.
pub fn growing_beats(changes: [Change], pieces: [Piece], period: Int) -> List<Bool> {
  growing = changes.filter(change => change.kind == :growth).flat_map(change => change.walks)
  lie_on_growth =
    pieces.map(piece => growing.any(walk => walk.from <= (piece.from + piece.to()) / 2 <= walk.to))
  by_beat(lie_on_growth, period).map(beat => not beat.has(false))
}

// The length of one of the child's walks, that of the tortoise's at the same place, and its beat.
data Sizes { drawn: F64, walked: F64, beat: Int }

// `arcs` are a recipe's walks, one for each piece. `grown` tells, for each beat, whether its card
// grows, and stands only for walks that do.
pub fn Change.is_shown_by(self, pieces: [Piece], arcs: [Arc], grown: [Bool]) -> Bool {
  claim if result and @kind == :growth { grown.has(true) }
  claim if result and @kind == :long_and_short { grown.size >= 2 }

  var sizes = List<Sizes>()
  for walk in @walks {
    at = pieces.find_where(piece => walk.lies_in(piece)) else continue

    // A straight walk's size isn't in doubt, so a recipe can't clip it and show less of a change.
    if not walk.is_curve() and pieces[at].arc.length < walk.length() - 4.0 { return false }
    sizes.push(Sizes {
      drawn: walk.length(),
      walked: max(arcs[at].length, 1.0),
      beat: at % grown.size,
    })
  }

  match @kind {
    :growth => sizes.size >= 2 and sizes.all(size => grown[size.beat]) and keeps_up(sizes)
    :long_and_short => sizes.size >= 4 and are_told_apart(sizes)
  }
}

// No card stands for both a long walk and a short one, even by growing from one to the other. Nor
// will a card for just part of a walk do, since the parts could add up to one size.
fn are_told_apart(sizes: [Sizes]) -> Bool {
  halves = by_beat(sizes, 2)
  sizes.all(size => size.walked >= 0.7 * size.drawn)
    and halves[0].all(a => halves[1].all(b => a.beat != b.beat and keeps_up([a, b])))
}

// Whether the tortoise's walks change the same way as the child's, and by most of as much. It goes
// by ratios, since a recipe may tell a curve in halves that was read in quarters.
fn keeps_up(sizes: [Sizes]) -> Bool {
  trend(sizes.map(size => size.walked.ln())) / trend(sizes.map(size => size.drawn.ln())) >= 0.6
}
