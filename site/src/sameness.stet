// Tells whether a line lies on itself when it's slid along, or is all arcs of one circle. Then
// nothing in it grows, though its pieces may seem to, if it begins or ends partway through a walk
// or is cut unevenly.
import ./cuts { corners, least_wave, sharp_corners }
import ./line { Line }

// A line's shape at a point is judged from each of these many steps either side.
const reaches = [8, 16, 32]

// Two shapes match if they differ by no more than sliding a corner this many steps would make them.
const slack = 1.2

// A piece of fewer steps than this is too short to have its radius measured.
const shortest_arc = 10.0

// Whatever is drawn twice or more has a whole number of rounds in a quarter to a half of its
// length. A shorter slide could hide slow growth.
pub fn lies_on_itself(line: Line) -> Bool {
  if is_too_plain(line) { return false }
  shapes = reaches.map(reach => (reach, bulges(line, reach)))

  // A small, smooth spiral is much alike all along, so it has nothing to line up.
  (_, closest) = shapes[0]
  if (closest.min() else 0.0) > 0.6 * (closest.max() else 0.0) { return false }
  limits = shapes.map(((reach, sizes)) => (sizes, slack * (sizes.max() else 0.0) / F64(reach)))
  for slide in line.length() / 4..=line.length() / 2 {
    if limits.all(((sizes, limit)) => match_after(sizes, slide, limit)) { return true }
  }

  false
}

// A short line has too little to compare. Any three straight walks lie on themselves too, corner to
// corner, however they grow.
fn is_too_plain(line: Line) -> Bool {
  cuts = corners(line, reaches[0])
  line.length() < 3 * reaches[1]
    or (cuts.size <= 2
      and line.cut_at(cuts).all(piece => piece.arc.bend.abs() < least_wave and piece.gap < 2.0))
}

// How far each point is from halfway between those that are `reach` steps before and after it.
fn bulges(line: Line, reach: Int) -> List<F64> {
  List.filled_by(max(line.points.size - 2 * reach, 0), from => {
    line.at(from + reach).distance_to((line.at(from) + line.at(from + 2 * reach)) / 2.0)
  })
}

fn match_after(sizes: [F64], slide: Int, limit: F64) -> Bool {
  for at in slide..sizes.size {
    if (sizes[at] - sizes[at - slide]).abs() > limit { return false }
  }

  true
}

// A curve that grows keeps its bend, so it gets wider. That can't be true of a line that's made of
// arcs of one radius, from corner to corner. A stub at either end is overlooked.
pub fn has_one_radius(line: Line) -> Bool {
  arcs = line.cut_at(sharp_corners(line)).filter(piece => {
    piece.length() >= shortest_arc or (piece.from > 0 and piece.to() < line.length())
  })

  radii = arcs.map(piece => (piece.arc.length / piece.arc.bend.to_radians()).abs())
  arcs.all(piece => piece.arc.bend.abs() >= least_wave / 2.0 and piece.gap <= 0.5)
    and (radii.max() else return false) <= 1.15 * (radii.min() else return false)
}
