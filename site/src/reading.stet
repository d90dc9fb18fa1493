// Picks out the walks that the child drew. It goes by their shapes and not by their sizes, so that
// the sizes can then be judged without favor.
import ./geometry { shortest_turn }
import ./line { Piece, swings, trimmings }
import ./numbers { mean }

// This is the most pieces in one round.
pub const longest_period = 8

// `way` is the position of the way that the pieces are from, and `whole` is all of it, with any
// hooks. Their turns and bends come round again after `period` of them.
pub data Reading { way: Size, whole: List<Piece>, pieces: List<Piece>, period: Int }

// Each way is the whole line, in pieces. Any hooks are left out of the reading.
pub fn best_reading(ways: [List<Piece>]) -> Reading? {
  var best: Reading? = none, least = F64.infinity()
  for way, whole in ways {
    for (pieces, left_out) in trimmings(whole) {
      // One piece at an end may be a hook, but a second could be the start of a walk.
      if pieces[0].from > whole[1].from
          or pieces[pieces.size - 1].from < whole[whole.size - 2].from {
        continue
      }

      cost = roughness(pieces) + left_out + 0.05 * F64(whole.size - pieces.size)
      for period in 1..=min(pieces.size / 2, longest_period) {
        total = cost + irregularity(pieces, period)
        if total < least {
          (best, least) = (Reading { way, whole, pieces, period }, total)
        }
      }
    }
  }

  best
}

// How unlike walks the pieces are. Any line looks like arcs if it's cut finely enough, so short
// pieces and many pieces count as rough too.
fn roughness(pieces: [Piece]) -> F64 {
  mean(pieces.map(piece => piece.gap / 2.5 + piece.kink / 50.0 + 8.0 / piece.length()))
    + 0.2 * F64(pieces.size).ln()
}

// How far the angles are from coming round again. That's easier if the round is long, or if little
// of the line is left to compare it with, so those cost too.
fn irregularity(pieces: [Piece], period: Int) -> F64 {
  turn_miss(pieces, period)
    + bend_miss(pieces, period)
    + 0.25 * F64(period)
    + F64(period) / F64(pieces.size - period)
}

pub fn turns_come_round(pieces: [Piece], period: Int) -> Bool {
  turn_miss(pieces, period) <= 1.0 and bend_miss(pieces, period) <= 0.5
}

// In these two, 1 is about as far off as a hand may be.
fn turn_miss(pieces: [Piece], period: Int) -> F64 {
  mean(differences(swings(pieces), period).map(degrees => shortest_turn(degrees).abs())) / 17.0
}

fn bend_miss(pieces: [Piece], period: Int) -> F64 {
  bends = pieces.map(piece => piece.arc.bend)
  usual_bend = mean(bends.map(bend => bend.abs()))
  mean(differences(bends, period).map(degrees => degrees.abs())) / (40.0 + usual_bend)
}

fn differences(values: [F64], apart: Int) -> List<F64> {
  List.filled_by(values.size - apart, i => values[i + apart] - values[i])
}
