import ./recipe { Card, Degrees }
import ./shorthand { curve, turn, walk }

test "cards that already close are left alone" {
  square = Recipe { facing: 0, cards: [walk(50), turn(90)].repeat(4) }
  expect nudged_to(square, Point {}) == square
}

test "a gap is shared out between the walks on both sides" {
  cards = [50, 30, 54, 30].flat_map(steps => [walk(steps), turn(90)])
  nudged = nudged_to(Recipe { facing: 0, cards }, Point {})
  expect way_moved(nudged, 1).distance_to(Point {}) < 0.1
  expect nudged.cards[0] == walk(52) and nudged.cards[4] == walk(52)
}

type Slip = Int where -3 <= it <= 3

test "a round that's a little off ends within a step of its aim, with the same cards and turn" (
  facing: Degrees,
  right: Slip,
  down: Slip,
) {
  cards: List<Card> = each(
    [walk(60), turn(127), walk(100), turn(143), walk(80), turn(90)],
    [walk(70), turn(169), walk(70), turn(-169)],
    [curve(90, 180), curve(50, 180)],
    [walk(60), turn(-90), curve(94, -180), turn(-90)],
  )
  recipe = Recipe { facing, cards }
  aim = way_moved(recipe, 1) + Point { x: F64(right), y: F64(down) }
  nudged = nudged_to(recipe, aim)
  expect way_moved(nudged, 1).distance_to(aim) <= 1.0
  expect nudged.total_turn() == recipe.total_turn() and nudged.cards.size == cards.size
  for at, card in nudged.cards {
    expect ((card.stride()?.steps else 0) - (cards[at].stride()?.steps else 0)).abs() <= 4
    expect card.angle()?.side == cards[at].angle()?.side
  }
}
