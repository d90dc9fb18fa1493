// Exact shapes for tests. They're made without cards, so they share no mistakes with the tortoise.
import math { tau }
import ./geometry { Bounds, Point, paper, turn_at }
import ./line { Line }

pub fn through(corners: [(F64, F64)]) -> List<Point> { corners.map(((x, y)) => Point { x, y }) }

pub fn line_of(stroke: [Point]) -> Line { Line.from_stroke(stroke) else panic("it's too short") }

// The same stroke, in the middle of the paper.
pub fn centered(stroke: [Point]) -> List<Point> {
  shift = paper.middle() - Bounds.around(stroke).middle()
  stroke.map(point => point + shift)
}

// The same stroke, turned clockwise about the origin.
pub fn slanted(stroke: [Point], degrees: F64) -> List<Point> {
  stroke.map(point => Point.toward(degrees + 90.0, point.x) - Point.toward(degrees, point.y))
}

// Samples a curve for `laps` turns of its parameter.
pub fn plot(laps: F64, at: fn(F64) -> (F64, F64)) -> List<Point> {
  through(List.filled_by(401, i => at(tau * laps * F64(i) / 400.0)))
}

// Four stairs that climb to the right, each 30 steps deep and 20 high.
pub fn stairs() -> List<Point> {
  through(List.filled_by(9, i => (40.0 + 30.0 * F64((i + 1) / 2), 150.0 - 20.0 * F64(i / 2))))
}

// A five-pointed star whose sides are 114 steps long. It sets off to the right.
pub fn star() -> List<Point> {
  through(List.filled_by(6, i => {
    angle = tau * (0.4 * F64(i) - 0.2)
    (120.0 + 60.0 * angle.sin(), 90.0 - 60.0 * angle.cos())
  }))
}

// Three waves, each 60 steps from crest to crest.
pub fn waves() -> List<Point> {
  plot(3.0, t => (30.0 + 60.0 * t / tau, 90.0 - 14.0 * t.sin()))
}

// It winds clockwise and outward, and its rings are 24 steps apart.
pub fn spiral() -> List<Point> {
  plot(3.0, t => {
    radius = 6.0 + 24.0 * t / tau
    (120.0 + radius * t.cos(), 90.0 + radius * t.sin())
  })
}

pub fn circle() -> List<Point> {
  plot(1.0, t => (120.0 + 50.0 * t.cos(), 90.0 + 50.0 * t.sin()))
}

// An oval in the middle of the paper. It's drawn between two angles, clockwise from its top.
pub fn oval(width: F64, height: F64, from: F64, to: F64) -> List<Point> {
  plot((to - from) / 360.0, t => {
    angle = from.to_radians() + t
    (120.0 + width / 2.0 * angle.sin(), 90.0 - height / 2.0 * angle.cos())
  })
}

// Four loops, like joined-up handwriting.
pub fn loops() -> List<Point> {
  plot(4.0, t => (30.0 + 45.0 * t / tau + 18.0 * t.sin(), 90.0 + 22.0 * t.cos()))
}

// A tick and then a tail, in which nothing repeats.
pub fn flourish() -> List<Point> {
  through([
    (20.0, 100.0), (40.0, 130.0), (110.0, 30.0), (125.0, 45.0), (220.0, 45.0), (200.0, 160.0),
  ])
}

// A straight or curved walk, and the turn after it.
pub data Side { length: F64, bend: F64 = 0.0, turn: F64 = 0.0 }

// Draws the sides exactly, in strokes of about a step. `slant` is the way that the first sets off.
pub fn traced(sides: [Side], slant: F64 = 0.0) -> List<Point> {
  var points: List<Point> = [Point {}], bearing = slant
  for side in sides {
    count = side.length.ceil()
    for i in 0..count.to_int_clamped() {
      way = bearing + side.bend * (F64(i) + 0.5) / count
      points.push(points[points.size - 1] + Point.toward(way, side.length / count))
    }

    bearing += side.bend + side.turn
  }

  points
}

// A line along the grid, such as "U30 R20", in which U, D, L and R are up, down, left and right.
pub fn on_grid(route: Str, start: Point = Point {}) -> List<Point> {
  var points: List<Point> = [start]
  for word in route.words() {
    steps = word[1..].to_float() else panic("a letter is followed by a number")
    points.push(
      points[points.size - 1] + match word[0] {
        'U' => Point { y: -steps }
        'D' => Point { y: steps }
        'L' => Point { x: -steps }
        else => Point { x: steps }
      }
    )
  }

  points
}

// Half circles of these widths, in a level row.
pub fn arches(widths: [F64]) -> List<Point> {
  traced(widths.map(width => Side { length: width * tau / 4.0, bend: 180.0, turn: 180.0 }))
}

// Teeth of these heights, each 24 steps wide, in a level row.
pub fn teeth(heights: [F64]) -> List<Point> {
  through(List.filled_by(2 * heights.size + 1, i => {
    (12.0 * F64(i), if i % 2 == 0 { 0.0 } else { -heights[i / 2] })
  }))
}

// The same stroke from a faster or slower hand, whose points are this many steps apart. That cuts
// up to a step off each corner, unless it's kept.
pub fn sampled(stroke: [Point], apart: F64, keeps_corners: Bool = false) -> List<Point> {
  var points: List<Point> = [stroke[0]], ahead = apart
  for i in 1..stroke.size {
    (from, length) = (stroke[i - 1], stroke[i - 1].distance_to(stroke[i]))
    while ahead <= length {
      points.push(from + (stroke[i] - from) * (ahead / length))
      ahead += apart
    }

    ahead -= length
    if keeps_corners
        and stroke.get(i + 1) is some(next)
        and turn_at(from, stroke[i], next).abs() > 30.0 {
      points.push(stroke[i])
      ahead = apart
    }
  }

  points + [stroke[stroke.size - 1]]
}

type Slant = Int where 0 <= it < 360
type HalfSteps = Int where 1 <= it <= 4

// The ways to draw one shape: at any slant, from either end, and with points up to two steps apart.
pub data Manner { slant: Slant = 0, is_reversed: Bool = false, apart: HalfSteps = 2 }

pub fn Manner.line_of(self, stroke: [Point], keeps_corners: Bool = false) -> Line {
  points =
    centered(slanted(sampled(stroke, F64(@apart) / 2.0, keeps_corners: keeps_corners), F64(@slant)))
  line_of(if @is_reversed { points.reversed() } else { points })
}

// It's drawn once round from its dip, and has two half circles and two straight sides.
pub fn heart() -> List<Point> {
  lobe = Side { length: 20.0 * tau, bend: 180.0 }
  traced([lobe, Side { length: 80.0, turn: 90.0 }, Side { length: 80.0 }, lobe], slant: 45.0)
}

pub fn length_of(points: [Point]) -> F64 {
  List.filled_by(points.size - 1, i => points[i].distance_to(points[i + 1])).sum()
}

// A tenth of a stroke's width or height, whichever is greater.
pub fn tenth_of(stroke: [Point]) -> F64 {
  max(Bounds.around(stroke).width(), Bounds.around(stroke).height()) / 10.0
}

// How many times a line comes within `reach` of its beginning, after it has left.
pub fn returns_of(points: [Point], reach: F64) -> Int {
  are_near = points.map(point => point.distance_to(points[0]) <= reach)
  List.filled_by(points.size - 1, i => are_near[i + 1] and not are_near[i]).count(it => it)
}
