// Draws rounds whose walks are of several sizes, and checks that the cards keep them as they are.
import ./finder { find_pattern }
import ./geometry { Point }
import ./recipe { Recipe }
import ./shapes { Manner, arches }
import ./trail { way_moved }

fn walks_in(recipe: Recipe) -> List<Int> { recipe.cards.filter_map(card => card.stride()?.steps) }

// The cards are a Walk and a Turn for each of `walks`, to within two steps, and go on in a row.
// `shift` is the way that a round of the stroke moves.
fn expect_row(stroke: [Point], manner: Manner, walks: [Int], shift: Point) {
  recipe = find_pattern(manner.line_of(stroke)).recipe
  expect recipe.repeats is not none and not recipe.grows()
  found = if manner.is_reversed { walks_in(recipe).reversed() } else { walks_in(recipe) }
  expect recipe.cards.size == 2 * walks.size and found.size == walks.size
  for i, steps in walks { expect (found[i] - steps).abs() <= 2 }

  // A Start card may be tidied by six degrees.
  moved = way_moved(recipe, 1)
  onward = Point {}.bearing_to(shift) + F64(manner.slant + 180 * Int(manner.is_reversed))
  expect recipe.total_turn() % 360 == 0
    and moved.along(onward + 90.0).abs() <= 0.15 * moved.along(onward)
  expect (moved.along(onward) - shift.distance_to(Point {})).abs() <= 2.0
}

test "small, small and big arches, drawn twice, get a Repeat of those three" (manner: Manner) {
  set_time_limit(120s)
  for (widths, walks) in [
    ([25.0, 25.0, 50.0], [39, 39, 79]),
    ([15.0, 15.0, 30.0], [24, 24, 47]),
    ([20.0, 40.0, 40.0], [31, 63, 63]),
  ] {
    expect_row(arches(widths.repeat(2)), manner, walks, Point { x: widths.sum() })
  }
}
