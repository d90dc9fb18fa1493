// Decides whether a recipe fits the pieces of a line. Each piece is compared with the walk that
// stands for it.
import ./geometry { Arc, Bounds, Point, chord_share, shortest_turn }
import ./line { Piece, swings }
import ./numbers { mean }

// The ways in which a recipe can be unlike a line.
pub type Flaw = lengths | turns | curves | corners | drift | changes | gap | standstill

// A miss of 1 is as far off as a hand is allowed to be.
pub data Fit { worst_flaw: Flaw, worst_miss: F64, mean_miss: F64 }

pub fn Fit.is_close(self) -> Bool { @worst_miss <= 1.0 }

// However near a recipe is in other ways, it doesn't fit if it misses a plain change of size, or
// doesn't keep to the line's course.
pub fn Fit.refused_for(self, flaw: Flaw) -> Fit {
  claim not result.is_close()

  if @is_close() { Fit { ..self, worst_flaw: flaw, worst_miss: 2.0 } } else { self }
}

// `choices` counts the lengths and growths that were chosen to suit the pieces. With enough of them
// any scribble could be matched, so the more there are, the closer the match has to be.
pub fn measure_fit(pieces: [Piece], walks: [Arc], choices: Int = 1) -> Fit {
  require 2 <= pieces.size == walks.size and 1 <= choices <= pieces.size

  // No walk of a recipe that fits is far from its piece. The limits leave a little room for
  // rounding.
  claim if result.is_close() {
    not length_errors(pieces, walks).any(share => share > 0.46)
      and not turn_errors(pieces, walks).any(degrees => degrees > 36.0)
      and not curve_errors(pieces, walks).any(share => share > 0.19)
      and not pieces.any(piece => piece.kink > 41.0)
      and not drift_errors(pieces, walks).any(share => share > 0.21)
  }

  strictness = (F64(pieces.size) / F64(pieces.size - choices + 1)).sqrt()
  prove 0.999 <= strictness <= 1e9
  misses: List<(Flaw, F64)> = [
    (:lengths, miss(length_errors(pieces, walks), usual: 0.2, most: 0.45)),
    (:turns, miss(turn_errors(pieces, walks), usual: 17.0, most: 35.0)),
    (:curves, miss(curve_errors(pieces, walks), usual: 0.095, most: 0.18)),
    (:corners, miss(pieces.map(piece => piece.kink), usual: 25.0, most: 40.0)),
    (:drift, miss(drift_errors(pieces, walks), usual: 0.105, most: 0.2)),
  ]
  (worst_flaw, worst_miss) = misses.max_by(((_, size)) => size.ordered_bits()) else misses[0]
  prove every (_, size) in misses {
    if size > 1.005 { not (worst_miss <= 1.005) }
  }

  mean_miss = mean(misses.map(((_, size)) => size))
  Fit { worst_flaw, worst_miss: strictness * worst_miss, mean_miss: strictness * mean_miss }
}

// One error may be as large as `most`, as long as the average is no more than `usual`.
fn miss(errors: [F64], usual: F64 = 1.0, most: F64 = 1.0) -> F64 {
  require 0.01 <= most <= 100.0
  claim if errors.any(error => error > 1.01 * most) { not (result <= 1.005) }

  max(mean(errors) / usual, (errors.max() else 0.0) / most)
}

// These are shares of the length. A short piece among long ones is allowed a larger share.
fn length_errors(pieces: [Piece], walks: [Arc]) -> List<F64> {
  usual_chord = mean(pieces.map(piece => piece.chord()))
  List.filled_by(pieces.size, i => {
    (drawn, walked) = (pieces[i].chord(), walks[i].length * chord_share(walks[i].bend))
    (drawn - walked).abs() / max((drawn + walked) / 2.0, 0.7 * usual_chord + 1.0)
  })
}

// These are in degrees, from each piece to the next.
fn turn_errors(pieces: [Piece], walks: [Arc]) -> List<F64> {
  drawn = swings(pieces)
  List.filled_by(drawn.size, i => {
    shortest_turn(drawn[i] - (walks[i + 1].chord_bearing() - walks[i].chord_bearing())).abs()
  })
}

// Each walk is pinned to its piece's ends, and the gap between them is a share of the length.
fn curve_errors(pieces: [Piece], walks: [Arc]) -> List<F64> {
  usual_length = mean(pieces.map(piece => piece.length()))
  List.filled_by(pieces.size, i => {
    pinned = Arc.between(pieces[i].start(), pieces[i].end(), walks[i].bend)
    gaps = [0.25, 0.5, 0.75].map(share => pinned.at(share).distance_to(pieces[i].at(share)))
    (gaps.max() else 0.0) / max(pieces[i].length(), 0.7 * usual_length)
  })
}

// Small errors can add up, so this is how far apart the two are on the paper, as a share of the
// drawing's size. A star is small for its long sides, so those count too.
fn drift_errors(pieces: [Piece], walks: [Arc]) -> List<F64> {
  across = Bounds.around(pieces.flat_map(piece => [piece.start(), piece.at(0.5)])).diagonal()
  size = max(across, 0.85 * pieces.sum(piece => piece.chord() * piece.chord()).sqrt())
  corner_offsets(pieces, walks).map(offset => offset.distance_to(Point {}) / max(size, 1.0))
}

// The way from each of the walks' corners to the same corner of the line.
pub fn corner_offsets(pieces: [Piece], walks: [Arc]) -> List<Point> {
  ends = List.filled_by(pieces.size, i => pieces[i].end() - walks[i].end())
  [pieces[0].start() - walks[0].start] + ends
}
