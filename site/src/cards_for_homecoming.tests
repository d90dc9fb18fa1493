// Draws lines that come back to where they began just once, at their end, and some that don't.
import ./finder { find_pattern }
import ./findings { recipe_for }
import ./geometry { Arc, Point }
import ./shapes { Manner, Side, heart, on_grid, plot, returns_of, teeth, tenth_of, traced }
import ./shorthand { turn, walk }

fn curvy_heart() -> List<Point> {
  plot(
    1.0,
    t => (
      64.0 * t.sin().pow(3.0),
      -52.0 * t.cos() + 20.0 * (2.0 * t).cos() + 8.0 * (3.0 * t).cos() + 4.0 * (4.0 * t).cos(),
    ),
  )
}

test "a heart or a T is copied" (manner: Manner) {
  set_time_limit(120s)
  for stroke in [heart(), curvy_heart(), on_grid("R90 D30 L30 D60 L30 U60 L30 U30")] {
    expect find_pattern(manner.line_of(stroke)).recipe.repeats is none
  }
}

type Percent = Int where 30 <= it <= 110

// Some are judged to be rings, whose ends aren't held to turning the same way.
test "so is a heart of another size" (manner: Manner, percent: Percent) {
  set_time_limit(120s)
  stroke = heart().map(point => point * (F64(percent) / 100.0))
  expect find_pattern(manner.line_of(stroke)).recipe.repeats is none
}

test "a line that misses its beginning, or comes back to it again and again, still grows" {
  expect recipe_for(on_grid("U60 R70 D80 L90")).cards == [walk(60, growth: 10), turn(90)]
  circles = traced([120.0, 180.0, 240.0].map(length => Side { length, bend: 360.0 }))
  expect recipe_for(each(circles, teeth([30.0, 40.0, 50.0, 60.0]))).cards
    .any(card => card.gain() > 0)
}

type Radius = Int where 20 <= it <= 80
type Bend = Int where -2 <= it <= 2

// A corner's distance from the middle, and how the side after it bulges, in sixths of a turn.
data Corner { radius: Radius, bend: Bend }

// How a line ends, as a percentage of the most that a ring may miss by or run on.
type Share = Int where 0 <= it <= 95
type Ending = exact | short(Share) | run_on(Share)

// An outline that goes in and out on its way round, with a point at about every step.
fn outline(corners: [Corner]) -> List<Point> {
  spots = List.filled_by(corners.size + 1, i => {
    Point.toward(360.0 * F64(i) / F64(corners.size), F64(corners[i % corners.size].radius))
  })

  var points: List<Point> = [spots[0]]
  for i, corner in corners {
    side = Arc.between(spots[i], spots[i + 1], 60.0 * F64(corner.bend))
    steps = side.length.ceil().to_int_clamped()
    points += List.filled_by(steps, step => side.at(F64(step + 1) / F64(steps)))
  }

  points
}

test "no outline that comes home just once grows or shrinks, however it ends" (
  first: (Corner, Corner, Corner),
  more: [Corner],
  ending: Ending,
  manner: Manner,
) {
  set_time_limit(120s)
  lap = manner.line_of(outline([first.0, first.1, first.2] + more.first_items(6))).points
  stroke = match ending {
    :exact => lap
    :run_on(share) => lap + lap[..lap.size * share / 800]
    :short(share) => {
      miss = tenth_of(lap) * F64(share) / 100.0
      lap[..=lap.find_last_where(point => point.distance_to(lap[0]) > miss) else 0].list()
    }
  }

  if returns_of(stroke, tenth_of(stroke) + 1.0) == 1 { expect not recipe_for(stroke).grows() }
}

type First = Int where 20 <= it <= 60
type Gain = Int where 2 <= it <= 30
type Walks = Int where 3 <= it <= 7
type Turn = Int where 40 <= it <= 160

test "nor does a spiral that's brought home by one more walk" (
  first: First,
  gain: Gain,
  walks: Walks,
  degrees: Turn,
  manner: Manner,
) {
  set_time_limit(120s)
  sides = List.filled_by(walks, i => Side { length: F64(first + gain * i), turn: F64(degrees) })
  line = manner.line_of(traced(sides) + [Point {}])
  if returns_of(line.points, tenth_of(line.points) + 1.0) == 1 {
    expect not find_pattern(line).recipe.grows()
  }
}
