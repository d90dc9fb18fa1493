// Supposes that some pieces repeat, and rounds them into the cards of one round.
import ./geometry { chord_share, shortest_turn }
import ./line { Piece, swings }
import ./numbers { by_beat, favorite_turn, mean, mean_turn, round_together, tidy_angle, trend }
import ./recipe { Angle, Card, Growth, Repeats, Steps, Stride, max_growth }

// A bend or a turn below its least is taken for a wobble. Bold rounding also makes similar numbers
// equal, and prefers turns such as 90 degrees.
pub table Rounding | least_bend: F64 | least_turn: F64 {
  bold             | 40.0            | 30.0
  careful          | 22.0            | 16.0
}

// `period` is the number of pieces in a round. `growing` tells which of them are known to grow.
// If there's a `lap`, the tortoise has to face the way it set off after that many rounds.
pub data Hunch {
  period: Int,
  grows: Bool,
  rounding: Rounding,
  growing: List<Bool> = [],
  lap: Repeats? = none,
}

// Returns none if a walk is too long for a card.
pub fn cards_for(pieces: [Piece], hunch: Hunch) -> List<Card>? {
  require 1 <= hunch.period < pieces.size
  claim if result is some(cards) { cards.count(card => card is not :turn(_)) == hunch.period }

  angles = round_angles(measure_angles(pieces, hunch), hunch)
  lengths = List.filled_by(pieces.size, i => {
    pieces[i].chord() / chord_share(F64(angles[2 * (i % hunch.period)]))
  })

  var cards = List<Card>()
  for beat, stride in try round_strides(by_beat(lengths, hunch.period), hunch) {
    invariant cards.count(card => card is not :turn(_)) == beat

    (bend, turn) = (angles[2 * beat], angles[2 * beat + 1])
    cards.push(if bend == 0 { :walk(stride) } else { :curve(stride, Angle.from_signed(bend)) })
    if turn != 0 { cards.push(:turn(Angle.from_signed(turn))) }
  }

  cards
}

// Gives each piece of a round its bend and then the turn that follows it, in one list.
fn measure_angles(pieces: [Piece], hunch: Hunch) -> List<F64> {
  bends = by_beat(pieces.map(piece => piece.arc.bend), hunch.period).map(series => {
    if mean(series).abs() < hunch.rounding.least_bend { 0.0 } else { mean(series) }
  })

  smooth_over(
    bends,
    by_beat(swings(pieces), hunch.period).map(mean_turn),
    hunch.rounding.least_turn,
  )
}

// A slight turn beside a curve is really part of the curve.
fn smooth_over(take bends: List<F64>, swung: [F64], least_turn: F64) -> List<F64> {
  var smoothed = Set<Int>()
  for beat, turn in turns_between(bends, swung) {
    curves = [beat, (beat + 1) % bends.size].filter(at => bends[at] != 0.0)
    if turn.abs() >= least_turn or curves.is_empty() { continue }
    for at in curves { bends[at] += turn / F64(curves.size) }
    smoothed.add(beat)
  }

  var angles = List<F64>()
  for beat, turn in turns_between(bends, swung) {
    angles.extend([bends[beat], if smoothed.has(beat) { 0.0 } else { turn }])
  }

  angles
}

fn turns_between(bends: [F64], swung: [F64]) -> List<F64> {
  List.filled_by(bends.size, beat => {
    shortest_turn(swung[beat] - (bends[beat] + bends[(beat + 1) % bends.size]) / 2.0)
  })
}

// The total matters most, since it decides whether a staircase runs straight and a star closes. So
// it's rounded by itself, and the last angle makes up the difference.
fn round_angles(angles: [F64], hunch: Hunch) -> List<Int> {
  closing = if hunch.lap is some(rounds) { closing_turn(angles.sum(), rounds) } else { none }
  (tidied, total) = match hunch.rounding {
    :careful => (shared_out(angles, closing else angles.sum()), closing else angles.sum())
    :bold => (
      round_together(angles, size => size + 16.0).map(tidy_angle),
      closing else favorite_turn(angles.sum()),
    )
  }

  var whole = tidied.map(angle => angle.round())
  if whole.find_last_where(angle => angle != 0.0) is some(last) {
    whole[last] += total.round() - whole.sum()
  }

  whole.map(angle => angle.to_int_clamped(-330, 330))
}

// The nearest turn that adds up to whole turns when it's made this many times. One that's far
// off would be another pattern altogether.
fn closing_turn(degrees: F64, times: Repeats) -> F64? {
  share = 360.0 / F64(times)
  nearest = (degrees / share).round() * share
  if (nearest - degrees).abs() <= 45.0 { nearest } else { none }
}

// Makes the angles add up to `total`, by changing all but the zeros alike.
fn shared_out(angles: [F64], total: F64) -> List<F64> {
  share = (total - angles.sum()) / F64(angles.count(angle => angle != 0.0))
  angles.map(angle => if angle == 0.0 { 0.0 } else { angle + share })
}

// Each list of lengths has those of one piece, from round to round.
fn round_strides(lengths: [List<F64>], hunch: Hunch) -> List<Stride>? {
  claim if result is some(strides) { strides.size == lengths.size }

  rates = if hunch.grows { clear_trends(lengths, hunch.growing) } else { lengths.map(_ => 0.0) }
  growths = even_out(rates, hunch.rounding, 1.4).map(rate => rate.round())
  firsts = List.filled_by(lengths.size, beat => {
    max(mean(lengths[beat]) - growths[beat] * F64(lengths[beat].size - 1) / 2.0, 1.0)
  })

  var strides = List<Stride>()
  for beat, first in even_out(firsts, hunch.rounding, 1.18) {
    extra = try growths[beat].to_int(-max_growth, max_growth)
    growth = if extra == 0 { none } else { some(Growth.from_signed(extra)) }
    strides.push(Stride { steps: try Steps.of(try first.round().to_int()), growth })
  }

  strides
}

// A hand can't keep a size steady, so a small drift isn't growth, unless it's known to be. Once one
// piece plainly grows, it takes less to believe it of the others.
fn clear_trends(lengths: [List<F64>], growing: [Bool]) -> List<F64> {
  if growing.has(true) {
    return List.filled_by(lengths.size, beat => {
      series = lengths[beat]
      grows = growing[beat] or (change_over(series) >= 0.25 and not rests_on_an_end(series))
      if grows { trend(series) } else { 0.0 }
    })
  }

  least = if lengths.any(series => change_over(series) >= 0.45) { 0.25 } else { 0.45 }
  lengths.map(series => if change_over(series) >= least { trend(series) } else { 0.0 })
}

// Whether most of the trend comes from the first or the last length, which may be half a step.
fn rests_on_an_end(series: [F64]) -> Bool {
  series.size >= 3
    and [trend(series[1..]), trend(series[..series.size - 1])].any(
      rest => rest / trend(series) < 0.4
    )
}

// How much the lengths change from first to last, as a share of their average.
fn change_over(series: [F64]) -> F64 {
  trend(series).abs() * F64(series.size - 1) / max(mean(series), 1.0)
}

fn even_out(values: [F64], rounding: Rounding, ratio: F64) -> List<F64> {
  if rounding == :bold { round_together(values, size => size * ratio) } else { values }
}
