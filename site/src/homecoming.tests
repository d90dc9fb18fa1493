// Draws lines that come back to where they began just once, at their end, and some that don't.
import ./finder { find_pattern }
import ./geometry { Point }
import ./recipe { Recipe }
import ./shapes { Manner, Side, heart, line_of, on_grid, plot, teeth, traced }
import ./shorthand { turn, walk }

fn recipe_for(stroke: [Point]) -> Recipe { find_pattern(line_of(stroke)).recipe }

fn curvy_heart() -> List<Point> {
  plot(
    1.0,
    t => (
      64.0 * t.sin().pow(3.0),
      -52.0 * t.cos() + 20.0 * (2.0 * t).cos() + 8.0 * (3.0 * t).cos() + 4.0 * (4.0 * t).cos(),
    ),
  )
}

test "a heart or a T is copied" (manner: Manner) {
  set_time_limit(120s)
  for stroke in [heart(), curvy_heart(), on_grid("R90 D30 L30 D60 L30 U60 L30 U30")] {
    expect find_pattern(manner.line_of(stroke)).recipe.repeats is none
  }
}

test "a line that misses its beginning, or comes back to it again and again, still grows" {
  expect recipe_for(on_grid("U60 R70 D80 L90")).cards == [walk(60, growth: 10), turn(90)]
  circles = traced([120.0, 180.0, 240.0].map(length => Side { length, bend: 360.0 }))
  expect recipe_for(each(circles, teeth([30.0, 40.0, 50.0, 60.0]))).cards
    .any(card => card.gain() > 0)
}
