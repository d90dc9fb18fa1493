// Draws lines that go once round and meet their own beginning, and some that only nearly do.
import ./finder { find_pattern }
import ./geometry { Point }
import ./recipe { Recipe }
import ./shapes { Side, line_of, on_grid, oval, traced }
import ./shorthand { turn, walk }

fn recipe_for(stroke: [Point]) -> Recipe { find_pattern(line_of(stroke)).recipe }

fn is_steady(recipe: Recipe) -> Bool { recipe.cards.all(card => card.stride()?.growth is none) }

test "a closed oval repeats, and neither grows nor shrinks" {
  (height, from, to) = each((100.0, 15.0, 375.0), (90.0, 0.0, 380.0), (80.0, 75.0, 435.0))
  recipe = recipe_for(oval(120.0, height, from, to))
  expect recipe.repeats is not none and is_steady(recipe)
}

test "a circle is one steady curve" {
  recipe = recipe_for(oval(100.0, 100.0, 0.0, 360.0))
  expect recipe.card_count() == 3 and recipe.cards is [:curve(_, _)] and is_steady(recipe)
}

test "one turn of a spiral misses its beginning, so it grows" {
  expect recipe_for(on_grid("U60 R70 D80 L90")).cards == [walk(60, growth: 10), turn(90)]
  quarters = [60.0, 70.0, 80.0, 90.0].map(length => Side { length, bend: 90.0 })
  expect recipe_for(traced(quarters)).cards is [:curve(stride, _)] and stride.growth?.way == :longer
}

test "circles that end where they began but go round three times grow" {
  circles = [120.0, 180.0, 240.0].map(length => Side { length, bend: 360.0 })
  expect recipe_for(traced(circles)).cards.any(card => card.stride()?.growth?.way == :longer)
}
