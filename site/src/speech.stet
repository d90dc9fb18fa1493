// What the tortoise says about its cards.
import ./moves { follow }
import ./recipe { Recipe }

// `found` is the recipe as the tortoise wrote it, before the child changed anything.
pub fn describe(recipe: Recipe, found: Recipe) -> Text {
  goes_backward = follow(recipe).any(move => move.steps < 0)
  count = recipe.card_count()
  if recipe != found {
    if goes_backward {
      return "New numbers, new trail! When my steps go below zero, I walk backward."
    }

    return "New numbers, new trail! I do just what the cards say."
  }

  if recipe.repeats is none {
    "I can't find anything that repeats, so I'll copy your line. That takes {count} cards."
  } else if goes_backward {
    "Your pattern shrinks! It takes {count} cards. When my steps go below zero, I walk backward."
  } else if recipe.cards.any(card => (card.stride()?.growth?.signed() else 0) > 0) {
    "Your pattern grows each time! It takes just {count} cards. Try changing a number."
  } else {
    "I found your pattern! It takes just {count} cards. Try changing a number."
  }
}
