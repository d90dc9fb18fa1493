// Writes cards that copy a line, for when nothing in it repeats.
import ./cuts { sharp_corners }
import ./geometry { Arc, Point, shortest_turn }
import ./line { Line, Piece }
import ./recipe { Angle, Card, Recipe, Steps, Stride, max_steps }

// The copy stays within this many steps of the line.
const copy_tolerance = 2.5

// A turn on the spot, and then a walk or a curve.
data Hop { turn: Int, steps: Steps, bend: Int }

// Each hop is aimed from where the tortoise really is, so the rounding never adds up.
type Copier { position: Point, bearing: Int, cards: List<Card> = [] }
  claim not @cards.any(card => card.grows())

// The recipe is to be walked from the line's first point.
pub fn copy_line(line: Line) -> Recipe {
  claim result.repeats is none and not result.grows()

  var copier = Copier { position: line.at(0), bearing: 0 }, from = 0
  for corner in sharp_corners(line) + [line.length()] {
    while from < corner { from = copier.hop_along(line, from, corner) }
  }

  // The first turn is made before the walk begins, by the Start card.
  if copier.cards.first() is some(:turn(angle)) {
    return Recipe { facing: angle.signed().floor_mod(360), cards: copier.cards[1..] }
  }

  Recipe { facing: 0, cards: copier.cards }
}

// Takes the longest hop that stays close to the line, and returns how far along the line it ends.
fn Copier.hop_along(edit self, line: Line, from: Int, limit: Int) -> Int {
  var to = min(limit, from + max_steps)
  loop {
    piece = line.piece(from, to)
    hops = @hops_over(piece)
    close = hops.first_where(hop => stays_close(@arc_of(hop), piece))
    if close is not none or to == from + 1 {
      @make(close else hops[0])
      return to
    }

    to -= max((to - from) / 8, 1)
  }
}

// A straight walk is tried first, then a curve that needs no turn, and then any curve.
fn Copier.hops_over(self, piece: Piece) -> List<Hop> {
  off_course = shortest_turn(@position.bearing_to(piece.end()) - F64(@bearing))
  [0.0, (2.0 * off_course).clamp(-300.0, 300.0), piece.arc.bend].map(bend => {
    arc = Arc.between(@position, piece.end(), bend.round())
    Hop {
      turn: shortest_turn(arc.bearing - F64(@bearing)).round().to_int_clamped(-180, 180),
      steps: arc.length.round().to_int_clamped(0, max_steps),
      bend: bend.round().to_int_clamped(-300, 300),
    }
  })
}

fn Copier.arc_of(self, hop: Hop) -> Arc {
  Arc {
    start: @position,
    bearing: F64(@bearing + hop.turn),
    length: F64(hop.steps),
    bend: F64(hop.bend),
  }
}

fn stays_close(arc: Arc, piece: Piece) -> Bool {
  for step, point in piece.points {
    if arc.at(F64(step) / piece.length()).distance_to(point) > copy_tolerance { return false }
  }

  true
}

fn Copier.make(edit self, hop: Hop) {
  @position = @arc_of(hop).end()
  @bearing += hop.turn + hop.bend
  if hop.turn != 0 { @cards.push(:turn(Angle.from_signed(hop.turn))) }
  stride = Stride { steps: hop.steps }
  @cards.push(
    if hop.bend == 0 { :walk(stride) } else { :curve(stride, Angle.from_signed(hop.bend)) }
  )
}
