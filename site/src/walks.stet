// The child's walks, as the rules about size see them.
import ./geometry { Arc, shortest_turn }
import ./line { Piece }

// A walk that bends by this many degrees is a curve, whose ends are hard to place.
const least_bend = 40.0

// It takes less of a bend to flow into the next walk, or not to be truly straight. Two curves flow
// if they both bend the same way, and the turn between them is under twice this.
const least_flow = 22.0

// A piece with a kink of over this many degrees is really two walks.
const most_kink = 30.0

// Two straight walks have a blunt corner if they meet at a turn of under this many degrees, as a
// wall and a roof do.
const least_sharp = 55.0

// A walk has the first of these that's true of it. It flows or is blunt if either of its ends is.
pub type Form = kinked | flowing | blunt | straight | bent

// `from` and `to` are steps along the line, and `gap` is how far the walk usually is from its arc.
// A walk at either end of the line may be unfinished.
pub data Walk { from: Int, to: Int, arc: Arc, gap: F64, form: Form, is_at_end: Bool }

pub fn walks_in(pieces: [Piece]) -> List<Walk> {
  List.filled_by(pieces.size, at => Walk {
    from: pieces[at].from,
    to: pieces[at].to(),
    arc: pieces[at].arc,
    gap: pieces[at].gap,
    form: form_of(pieces, at),
    is_at_end: at == 0 or at == pieces.size - 1,
  })
}

// A walk has two measures. Its length is that of its arc, which is what a card would say. Its steps
// are counted along the line itself, so they also suit a piece that's no true arc, as in a loop.
pub fn Walk.length(self) -> F64 { @arc.length }
pub fn Walk.steps(self) -> F64 { F64(@to - @from) }

pub fn Walk.bend(self) -> F64 { @arc.bend.abs() }
pub fn Walk.is_curve(self) -> Bool { @bend() >= least_bend }
pub fn Walk.lies_in(self, piece: Piece) -> Bool { piece.from <= (@from + @to) / 2 <= piece.to() }

pub fn are_curved(walks: [Walk]) -> Bool { walks.count(walk => walk.is_curve()) >= 3 }

fn form_of(pieces: [Piece], at: Int) -> Form {
  if pieces[at].kink > most_kink { return :kinked }
  for next in max(at, 1)..min(at + 2, pieces.size) {
    if flows_into(pieces[next - 1].arc, pieces[next].arc) { return :flowing }
    if meet_bluntly(pieces[next - 1].arc, pieces[next].arc) { return :blunt }
  }

  if is_straight(pieces[at].arc) { :straight } else { :bent }
}

fn flows_into(one: Arc, next: Arc) -> Bool {
  (min(one.bend, next.bend) >= least_flow or max(one.bend, next.bend) <= -least_flow)
    and shortest_turn(next.bearing - one.end_bearing()).abs() < 2.0 * least_flow
}

fn meet_bluntly(one: Arc, next: Arc) -> Bool {
  is_straight(one)
    and is_straight(next)
    and shortest_turn(next.chord_bearing() - one.chord_bearing()).abs() < least_sharp
}

fn is_straight(arc: Arc) -> Bool { arc.bend.abs() < least_flow }
