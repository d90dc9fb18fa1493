import ./paths { stripes_of }
import ./piles { cards, repeat }
import ./recipe { Card, Degrees }
import ./shorthand { turn, walk }

test "a growing staircase has its corners where the cards put them" {
  slips = repeat(2, cards([walk(10, growth: 5), turn(-90), walk(4), turn(90)]))
  legs = lay_trail(Deck { facing: 90, slips }, Point { x: 1.0, y: 50.0 })
  corners = legs.filter(leg => leg.move.steps != 0).map(leg => leg.arc.end())
  expect corners.map(corner => (corner.x.round_to(6), corner.y.round_to(6)))
    == [(11.0, 50.0), (11.0, 46.0), (26.0, 46.0), (26.0, 42.0)]
}

test "a star still closes after 360 repeats" {
  legs =
    lay_trail(deck_of(Recipe { facing: 18, cards: [walk(300), turn(144)], repeats: 360 }), Point {})
  expect legs[legs.size - 1].arc.end().distance_to(Point {}) < 0.000001
}

// A tortoise that knows nothing about arcs, and shuffles through each card in tiny steps and turns.
// This gives its footprints for each card that it follows.
fn shuffle_through(recipe: Recipe) -> List<List<Point>> {
  shuffles = 600
  var x = 0.0, y = 0.0, facing = F64(recipe.facing), tracks = List<List<Point>>()
  for round in 0..(recipe.repeats else 1) {
    for card in recipe.cards {
      steps = (card.stride()?.steps else 0) + round * (card.stride()?.growth?.signed() else 0)
      half_turn = F64(card.angle()?.signed() else 0) / F64(2 * shuffles)
      var track: List<Point> = [Point { x, y }]
      for _ in 0..shuffles {
        facing += half_turn
        x += facing.to_radians().sin() * F64(steps) / F64(shuffles)
        y -= facing.to_radians().cos() * F64(steps) / F64(shuffles)
        facing += half_turn
        track.push(Point { x, y })
      }

      tracks.push(track)
    }
  }

  tracks
}

test "each leg ends where a plain tortoise does" (facing: Degrees, a: Card, b: Card, c: Card) {
  recipe = Recipe { facing, cards: [a, b, c], repeats: 3 }
  legs = lay_trail(deck_of(recipe), Point {})
  for i, track in shuffle_through(recipe) {
    expect legs[i].arc.end().distance_to(track[track.size - 1]) < 0.02
  }
}

// Reads what follows an M in a path, as a browser would. This gives where it starts, and then the
// middle and the end of each line or arc.
fn points_along(mark: Str) -> List<Point> {
  var points = List<Point>()
  for command in mark.replace("A", "L").split('L') {
    numbers = command.words().list().map(word => word.to_float() else panic("it's no number"))
    to = Point { x: numbers[numbers.size - 2], y: numbers[numbers.size - 1] }
    if points.last() is some(from) {
      var middle = (from + to) / 2.0
      if numbers is [radius, other_radius, _, is_large, is_clockwise, _, _] {
        expect radius == other_radius and is_large == 0.0
        half_chord = from.distance_to(to) / 2.0
        bulge = radius - (radius * radius - half_chord * half_chord).sqrt()
        middle = middle + Point.toward(from.bearing_to(to) + 90.0 - 180.0 * is_clockwise, bulge)
      }

      points.push(middle)
    }

    points.push(to)
  }

  points
}

test "each round's SVG lies on a plain tortoise's footprints" (
  facing: Degrees,
  a: Card,
  b: Card,
  c: Card,
) {
  recipe = Recipe { facing, cards: [a, b, c], repeats: 3 }
  paths = stripes_of(lay_trail(deck_of(recipe), Point {})).map(stripe => stripe.path)
  tracks = shuffle_through(recipe)
  expect paths.size == 3
  for round, path in paths {
    marks = path.split('M').list()[1..].map(points_along)
    walked = tracks[3 * round..3 * round + 3].filter(track => track[0] != track[1])
    expect marks.size == walked.size
    for i, mark in marks {
      for at, point in mark {
        expect point.distance_to(walked[i][at * (walked[i].size - 1) / (mark.size - 1)]) < 0.03
      }
    }
  }
}

test "the color changes with each round of an outermost Repeat, and for the cards outside one" {
  step = cards([walk(1)])
  slips = step
    + repeat(9, [])
    + step
    + repeat(2, repeat(3, step) + step)
    + repeat(1, step)
    + repeat(1, step)
    + step
  stripes = stripes_of(lay_trail(Deck { facing: 90, slips }, Point {}))
  expect stripes.map(stripe => stripe.from) == [0, 2, 6, 10, 11, 12]
  expect stripes[5].path == "M12 0L13 0"
}
