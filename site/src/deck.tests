import ./piles { cards, repeat }
import ./shorthand { turn, walk }

test "a deck is a recipe if it has no Repeat, or one that holds every other card" (recipe: Recipe) {
  expect deck_of(recipe).as_recipe() == recipe
}

test "no other deck is" {
  side = cards([walk(30), turn(90)])
  slips = each(
    side + repeat(4, side),
    repeat(4, side) + side,
    repeat(4, side) + repeat(2, []),
    repeat(4, side + repeat(2, [])),
    repeat(2, repeat(4, side)),
    repeat(2, []) + side,
  )
  expect Deck { facing: 0, slips }.as_recipe() is none
}
