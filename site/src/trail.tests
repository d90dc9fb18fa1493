import ./recipe { Card, Degrees }
import ./shorthand { turn, walk }

test "a growing staircase has its corners where the cards put them" {
  cards = [walk(10, growth: 5), turn(-90), walk(4), turn(90)]
  legs = lay_trail(Recipe { facing: 90, cards, repeats: 2 }, Point { x: 1.0, y: 50.0 })
  corners = legs.filter(leg => leg.move.steps != 0).map(leg => leg.arc.end())
  expect corners.map(corner => (corner.x.round_to(6), corner.y.round_to(6)))
    == [(11.0, 50.0), (11.0, 46.0), (26.0, 46.0), (26.0, 42.0)]
}

test "a star still closes after 360 repeats" {
  legs = lay_trail(Recipe { facing: 18, cards: [walk(300), turn(144)], repeats: 360 }, Point {})
  expect legs[legs.size - 1].arc.end().distance_to(Point {}) < 0.000001
}

// A tortoise that knows nothing about arcs, and shuffles through each card in tiny steps and turns.
fn shuffle_through(recipe: Recipe) -> Point {
  shuffles = 400
  var x = 0.0, y = 0.0, facing = F64(recipe.facing)
  for round in 0..(recipe.repeats else 1) {
    for card in recipe.cards {
      steps = (card.stride()?.steps else 0) + round * (card.stride()?.growth?.signed() else 0)
      half_turn = F64(card.angle()?.signed() else 0) / F64(2 * shuffles)
      for _ in 0..shuffles {
        facing += half_turn
        x += facing.to_radians().sin() * F64(steps) / F64(shuffles)
        y -= facing.to_radians().cos() * F64(steps) / F64(shuffles)
        facing += half_turn
      }
    }
  }

  Point { x, y }
}

test "the trail ends where a plain tortoise does" (facing: Degrees, a: Card, b: Card, c: Card) {
  recipe = Recipe { facing, cards: [a, b, c], repeats: 3 }
  legs = lay_trail(recipe, Point {})
  expect legs[legs.size - 1].arc.end().distance_to(shuffle_through(recipe)) < 0.02
}
