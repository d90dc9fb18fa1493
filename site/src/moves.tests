import ./shorthand { curve, turn, walk }

fn summary(recipe: Recipe) -> List<(Int, Int, Int)> {
  follow(recipe).map(move => (Int(move.bearing), move.steps, move.degrees))
}

test "a growing walk is longer in each round, and turns add up past north" {
  recipe = Recipe { facing: 270, cards: [walk(10, growth: 3), turn(100)], repeats: 2 }
  expect summary(recipe) == [(270, 10, 0), (270, 0, 100), (10, 13, 0), (10, 0, 100)]
}

test "a shrinking curve goes on below zero" {
  recipe = Recipe { facing: 360, cards: [curve(5, -90, growth: -4)], repeats: 3 }
  expect summary(recipe) == [(0, 5, -90), (270, 1, -90), (180, -3, -90)]
}

test "without a Repeat card, the cards are followed once" {
  recipe = Recipe { facing: 45, cards: [walk(7), turn(-50), walk(2)] }
  expect summary(recipe) == [(45, 7, 0), (45, 0, -50), (355, 2, 0)]
  expect recipe.card_count() == 4
}
