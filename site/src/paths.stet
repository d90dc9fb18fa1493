// Writes lines and arcs as the data of an SVG path.
import ./geometry { Arc, Bounds, Point }
import ./trail { Leg }

const round_colors: [Literal] = ["#e0443a", "#ee8a12", "#16996b", "#1f8fd6", "#7353d6", "#d6459b"]

pub fn round_color(round: Int) -> Literal { round_colors[round % round_colors.size] }

// A stretch of the trail that has one color. That's a round of an outermost Repeat, or else the
// cards before, between or after those Repeats. `from` is its first leg.
pub data Stripe { from: Size, path: Text }

pub fn stripes_of(legs: [Leg]) -> List<Stripe> {
  var stripes = List<Stripe>(), from = 0
  for run in legs.chunks_by(leg => leg.move.visit.outer) {
    stripes.push(Stripe { from, path: trail_path(run) })
    from += run.size
  }

  stripes
}

pub fn trail_path(legs: [Leg]) -> Text { legs.map(leg => arc_path(leg.arc)).join("") }

pub fn line_path(points: [Point]) -> Text {
  if points.is_empty() { return "" }
  "M" + points.map(coordinates).join("L")
}

pub fn arc_path(arc: Arc) -> Text {
  if arc.length == 0.0 { return "" }
  var path = "M{coordinates(arc.start)}"
  if arc.bend.abs() < 0.01 { return path + "L{coordinates(arc.end())}" }

  // SVG finds an arc's center from its ends, which goes wrong near a half or a whole circle. So a
  // long bend is written in parts.
  parts = (arc.bend.abs() / 120.0).ceil().to_int_clamped(1, 3)
  radius = (arc.length / arc.bend.to_radians()).abs().round_to(2)
  sweep = if arc.bend > 0.0 { 1 } else { 0 }
  for part in 1..=parts {
    path.add("A{radius} {radius} 0 0 {sweep} {coordinates(arc.at(F64(part) / F64(parts)))}")
  }

  path
}

// A viewBox that holds the points, with a little room round them.
pub fn box_around(points: [Point]) -> Text {
  bounds = Bounds.around(points)
  room = Point { x: 1.0, y: 1.0 } * (0.05 * bounds.diagonal() + 1.0)
  "{coordinates(bounds.low - room)} {coordinates(bounds.high - bounds.low + room * 2.0)}"
}

fn coordinates(point: Point) -> Text {
  // Adding zero turns -0 into 0.
  "{point.x.round_to(2) + 0.0} {point.y.round_to(2) + 0.0}"
}
