// Lists the ways in which some pieces might repeat: each likely length of round, with each kind of
// rounding, and with and without growth.
import ./changes { Change, growing_beats }
import ./course { Course }
import ./geometry { shortest_turn }
import ./line { Piece, round_steps, swings }
import ./numbers { mean }
import ./reading { longest_period }
import ./rounding { Hunch, Rounding }

// A repeat has to be seen twice. Any two lengths would pass for growth, so that takes more, unless
// the line is known to grow.
pub fn hunches_for(pieces: [Piece], changes: [Change], course: Course) -> List<Hunch> {
  claim every hunch in result { 1 <= hunch.period <= pieces.size / 2 }

  turns = swings(pieces)
  var hunches = List<Hunch>()
  for period in 1..=min(pieces.size / 2, longest_period) {
    if period > 2 and not roughly_repeat(turns, period) { continue }
    growing = growing_beats(changes, pieces, period)
    lap = course.rounds_in_lap(round_steps(pieces, period))
    for rounding in Rounding.all {
      hunches.push(Hunch { period, grows: false, rounding, growing, lap })
      if growing.has(true) or pieces.size >= max(3 * period - 1, 4) {
        hunches.push(Hunch { period, grows: true, rounding, growing })
      }
    }
  }

  hunches
}

// A long round is only worth trying if the turns roughly come round again after it. Without this
// test, a scribble would hold the page up for seconds.
fn roughly_repeat(turns: [F64], period: Int) -> Bool {
  changes =
    List.filled_by(turns.size - period, i => shortest_turn(turns[i + period] - turns[i]).abs())
  mean(changes) <= 45.0
}
