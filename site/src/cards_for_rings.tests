// Draws lines that go once round and meet their own beginning, and some that only nearly do.
import math { tau }
import random
import ./deck { deck_of }
import ./findings { is_ring, is_steady, recipe_for }
import ./geometry { Bounds, Point }
import ./recipe { Degrees, Recipe, Repeats }
import ./shapes { Side, length_of, on_grid, oval, traced }
import ./shorthand { turn, walk }
import ./trail { lay_trail, waypoints }

// How many times as long as it's wide the trail is, until the tortoise has turned right round.
fn stretch_of_lap(recipe: Recipe) -> F64 {
  turned = recipe.cards.sum(card => card.angle()?.signed() else 0).abs()
  repeats = Repeats.of((360 + turned / 2) / turned) else panic("a round turns by over two laps")
  points = waypoints(lay_trail(deck_of(Recipe { ..recipe, repeats }), Point {}))
  spans = List.filled_by(36, i => {
    way = Point.toward(5.0 * F64(i), 1.0)
    Bounds.around(points.map(point => Point { x: point.x * way.x + point.y * way.y })).width()
  })

  (spans.max() else 0.0) / (spans.min() else 1.0)
}

test "a closed oval repeats, and neither grows nor shrinks" {
  (height, from, to) = each((100.0, 15.0, 375.0), (90.0, 0.0, 380.0), (80.0, 75.0, 435.0))
  recipe = recipe_for(oval(120.0, height, from, to))
  expect recipe.repeats is not none and is_steady(recipe)
}

test "a long oval repeats, and its trail isn't a circle" {
  (width, from) = each((160.0, 0.0), (120.0, 75.0), (120.0, 0.0))
  recipe = recipe_for(oval(width, 80.0, from, from + 360.0))
  expect recipe.repeats is not none and is_steady(recipe)
  expect stretch_of_lap(recipe) >= 1.3
}

test "a circle is one steady curve" {
  recipe = recipe_for(oval(100.0, 100.0, 0.0, 360.0))
  expect recipe.card_count() == 3 and recipe.cards is [:curve(_, _)] and is_steady(recipe)
}

test "one turn of a spiral misses its beginning, so it grows" {
  expect recipe_for(on_grid("U60 R70 D80 L90")).cards == [walk(60, growth: 10), turn(90)]
  quarters = [60.0, 70.0, 80.0, 90.0].map(length => Side { length, bend: 90.0 })
  expect recipe_for(traced(quarters)).cards is [:curve(stride, _)] and stride.growth?.way == :longer
}

test "part of a star or a coil shrinks, even if it brushes its own beginning" {
  star = [27.0, 44.5, 34.75, 25.0].map(length => Side { length, turn: -144.0 })
  coil = [Side { length: 8.0, turn: 110.0 }]
    + [49.0, 37.0, 25.0].map(length => Side { length, bend: 180.0 })
  recipe = recipe_for(traced(each(star, coil)))
  expect recipe.cards.any(card => card.stride()?.growth?.way == :shorter)
}

test "circles that end where they began but go round three times grow" {
  circles = [120.0, 180.0, 240.0].map(length => Side { length, bend: 360.0 })
  expect recipe_for(traced(circles)).cards.any(card => card.stride()?.growth?.way == :longer)
}

// How a ring ends. A miss is a percentage of the most that's allowed, and so is a run past the end.
type Share = Int where 0 <= it <= 100
type Ending = exact | short(Share) | inside(Share) | outside(Share) | run_on(Share)

type Length = Int where 20 <= it <= 220

// A ring's length, as a percentage of its width.
type Stretch = Int where 100 <= it <= 200

data Ring {
  length: Length,
  stretch: Stretch,
  begun_at: Degrees,
  slant: Degrees,
  ending: Ending,
  is_clockwise: Bool,
}

// `shape` gives the point at each angle of an outline that's about 2 across, clockwise from the
// top.
fn Ring.stroke(self, shape: fn(F64) -> Point) -> List<Point> {
  (long, wide) = (F64(@length) / 2.0, 50.0 * F64(@length) / F64(@stretch))
  lap = List.filled_by(721, i => {
    point = shape(F64(@begun_at) + F64(if @is_clockwise { i } else { -i }) / 2.0)
    Point.toward(F64(@slant) + 90.0, point.x * long) - Point.toward(F64(@slant), point.y * wide)
  })

  bounds = Bounds.around(lap)
  hundredth_of_miss = max(bounds.width(), bounds.height()) / 1000.0
  match @ending {
    :exact => lap
    :short(share) => {
      var end = 720
      while lap[end - 1].distance_to(lap[0]) <= hundredth_of_miss * F64(share) { end -= 1 }

      lap[..=end].list()
    }
    :inside(share) => drifting(lap, bounds.middle(), -hundredth_of_miss * F64(share))
    :outside(share) => drifting(lap, bounds.middle(), hundredth_of_miss * F64(share))
    :run_on(share) => {
      var end = 0
      while length_of(lap[..=end + 1]) <= length_of(lap) * F64(share) / 800.0 { end += 1 }

      lap + lap[..=end]
    }
  }
}

// The lap begins on one side of its outline and ends on the other. That can make it smaller, so it
// misses by a little less than `miss`.
fn drifting(lap: [Point], middle: Point, miss: F64) -> List<Point> {
  List.filled_by(lap.size, i => {
    lap[i] + Point.toward(middle.bearing_to(lap[i]), 0.9 * miss * (F64(i) / 720.0 - 0.5))
  })
}

fn on_circle(angle: F64) -> Point { Point.toward(angle, 1.0) }

test "no oval grows or shrinks, wherever it begins and however it ends" (ring: Ring) {
  set_time_limit(120s)
  stroke = ring.stroke(on_circle)
  expect is_ring(stroke) and is_steady(recipe_for(stroke))
}

test "nor does a lopsided, wobbly one" (ring: Ring, seed: u8) {
  set_time_limit(120s)
  var dice = random.new(seed)
  bulges =
    [1.0, 2.0, 3.0, 5.0].map(count => (count, 0.06 * dice.float() / count, tau * dice.float()))
  stroke = ring.stroke(angle => {
    on_circle(angle) * (
      1.0 + bulges.sum(((count, size, phase)) => size * (count * angle.to_radians() + phase).sin())
    )
  })

  expect is_steady(recipe_for(stroke))
}

type Sides = Int where 3 <= it <= 8

test "nor does a ring with corners" (ring: Ring, sides: Sides) {
  set_time_limit(120s)
  apart = 360.0 / F64(sides)
  stroke = ring.stroke(angle => {
    last = (angle / apart).floor() * apart
    on_circle(last) + (on_circle(last + apart) - on_circle(last)) * ((angle - last) / apart)
  })

  expect is_steady(recipe_for(stroke))
}

test "every smooth oval repeats, and a long one stays long" (ring: Ring) {
  set_time_limit(120s)
  recipe = recipe_for(ring.stroke(on_circle))
  expect recipe.repeats is not none
  if ring.stretch >= 150 { expect stretch_of_lap(recipe) >= 1.3 }
}
