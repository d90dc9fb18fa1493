// The child's line, and the pieces that it can be cut into.
import ./geometry { Arc, Point, turn_at }
import ./numbers { mean }

// Anything shorter than this many steps is a tap or a slip.
const shortest_line = 8

// A line may begin and end with a hook or half a step. This much of it can be left out for that.
const most_left_out = 0.25

// A corner at the end of a piece reaches this many steps into it.
pub const corner_blur = 4

// The points are one step apart, however fast the hand moved.
pub type Line { pub readonly points: List<Point> }

// Each point is pulled a step toward the pencil from the one before, which also irons out a shake
// that's smaller than a step.
pub fn Line.from_stroke(stroke: [Point]) -> Line? {
  var last = try stroke.first()
  var points: List<Point> = [last]
  for target in stroke {
    // A step that's all but complete counts, so that a side of exactly 60 isn't measured as 59.
    while last.distance_to(target) >= 0.95 {
      last = last + (target - last) / last.distance_to(target)
      points.push(last)
    }
  }

  if points.size <= shortest_line { return none }
  Line { points }
}

pub fn Line.length(self) -> Int { @points.size - 1 }

// The point that's this many steps along the line, or else the nearer end.
pub fn Line.at(self, steps: Int) -> Point { @points[steps.clamp(0, @length())] }

// How much the line turns at a point, judged from `reach` steps before it and after it.
pub fn Line.turn_at(self, steps: Int, reach: Int) -> F64 {
  turn_at(@at(steps - reach), @at(steps), @at(steps + reach))
}

pub fn Line.bearing_at(self, steps: Int, reach: Int) -> F64 {
  @at(steps - reach).bearing_to(@at(steps + reach))
}

// A stretch of the line between two cuts, and the arc that's most like it. `from` is the first cut,
// and `gap` is how far it usually is from the arc. `kink` is the most that it turns at any one
// place, beyond what the arc does.
pub data Piece { from: Int, points: List<Point>, arc: Arc, gap: F64, kink: F64 }

pub fn Line.piece(self, from: Int, to: Int) -> Piece {
  points: List<Point> = @points[from..=to]
  (start, end) = (@points[from], @points[to])

  // From anywhere on an arc, the way to its end is half its bend off the way from its start.
  samples = [0.25, 0.5, 0.75]
  half_bend = samples.sum(share => turn_at(start, along(points, share), end)) / F64(samples.size)
  bend = (2.0 * half_bend).clamp(-300.0, 300.0)
  arc = Arc.between(start, end, bend)
  eighths = List.filled_by(7, i => F64(i + 1) / 8.0)
  gap = mean(eighths.map(share => arc.at(share).distance_to(along(points, share))))
  Piece { from, points, arc, gap, kink: @kink_between(from, to, bend) }
}

// A shake only shows from close up, but a corner shows from farther off too. The corners at the
// piece's two ends reach a little way into it, and aren't counted.
fn Line.kink_between(self, from: Int, to: Int, bend: F64) -> F64 {
  var kink = 0.0
  for at in from + corner_blur + 1..to - corner_blur {
    sizes = [3, min(9, min(at - from, to - at))].map(reach => {
      (@turn_at(at, reach) - bend * F64(reach) / F64(to - from)).abs()
    })

    kink = max(kink, min(sizes[0], sizes[1]))
  }

  kink
}

// The same way round a closed line, from this many steps along it.
pub fn Line.restarted_at(self, steps: Int) -> Line {
  Line { points: @points[steps..@length()] + @points[..=steps] }
}

pub fn Line.reversed(self) -> Line { Line { points: @points.reversed() } }

// The line with its last lap drawn again. A lap has about this many steps, but they vary, so the
// last is taken to begin wherever the line runs most nearly as it does at its end.
pub fn Line.with_another_lap(self, steps: F64) -> Line {
  end = @length()
  var from = max(end - (1.1 * steps).to_int_clamped(), 0)
  for at in from..=end - (0.9 * steps).to_int_clamped() {
    if @gap_between(at, end) < @gap_between(from, end) { from = at }
  }

  Line { points: @points + @points[from + 1..].map(point => point + @at(end) - @at(from)) }
}

// How far apart two places on the line are. A line that goes to and fro passes each place both
// ways, so the steps just before them count too.
pub fn Line.gap_between(self, one: Int, other: Int) -> F64 {
  mean([0, corner_blur].map(back => @at(one - back).distance_to(@at(other - back))))
}

// The cuts are in order, and leave out the line's two ends.
pub fn Line.cut_at(self, cuts: [Int]) -> List<Piece> {
  ends = [0] + cuts + [@length()]
  List.filled_by(ends.size - 1, i => @piece(ends[i], ends[i + 1]))
}

// A line's pieces as they are, and without one or two at either end. Each comes with the share of
// the line that it leaves out.
pub fn trimmings(whole: [Piece]) -> List<(List<Piece>, F64)> {
  claim every (pieces, left_out) in result { pieces.size >= 3 and left_out <= 0.25 }

  var found = List<(List<Piece>, F64)>()
  for head in 0..=2 {
    for tail in 0..=2 {
      if whole.size - head - tail < 3 { continue }
      pieces = whole[head..whole.size - tail]
      left_out = 1.0 - pieces.sum(piece => piece.length()) / whole.sum(piece => piece.length())
      if left_out <= most_left_out { found.push((pieces.list(), left_out)) }
    }
  }

  found
}

// The turn from each piece's chord to the next. It's far steadier than the turn right at the cut.
pub fn swings(pieces: [Piece]) -> List<F64> {
  List.filled_by(
    pieces.size - 1,
    i => pieces[i + 1].arc.chord_bearing() - pieces[i].arc.chord_bearing(),
  )
}

// How many steps of the line there are in a round of this many pieces. The first and last pieces
// may be unfinished, so they aren't counted.
pub fn round_steps(pieces: [Piece], period: Int) -> F64 {
  require 1 <= period <= pieces.size - 2

  rounds = (pieces.size - 2) / period
  F64(pieces[1 + rounds * period].from - pieces[1].from) / F64(rounds)
}

pub fn Piece.to(self) -> Int { @from + @points.size - 1 }
pub fn Piece.length(self) -> F64 { F64(@points.size - 1) }
pub fn Piece.start(self) -> Point { @points[0] }
pub fn Piece.end(self) -> Point { @points[@points.size - 1] }
pub fn Piece.chord(self) -> F64 { @start().distance_to(@end()) }
pub fn Piece.at(self, share: F64) -> Point { along(@points, share) }

fn along(points: [Point], share: F64) -> Point {
  place = share * F64(points.size - 1)
  before = place.floor().to_int_clamped(0, points.size - 2)
  points[before] + (points[before + 1] - points[before]) * (place - F64(before))
}
