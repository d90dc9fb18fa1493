// What the tortoise says about its cards.
import ./escape { grown_to_escape }
import ./finder { Finding }
import ./moves { follow }
import ./recipe { Card, Recipe }

pub fn describe(recipe: Recipe, finding: Finding) -> Text {
  goes_backward = follow(recipe).any(move => move.steps < 0)
  count = recipe.card_count()
  if recipe != finding.recipe {
    if goes_backward {
      return "New numbers, new trail! When my steps go below zero, I walk backward."
    }

    return "New numbers, new trail! I do just what the cards say."
  }

  if recipe.repeats is none {
    "I can't find anything that repeats, so I'll copy your line. That takes {count} cards."
  } else if goes_backward {
    "Your pattern shrinks! It takes {count} cards. When my steps go below zero, I walk backward."
  } else if recipe.cards.any(card => (card.stride()?.growth?.signed() else 0) > 0) {
    "Your pattern grows each time! It takes just {count} cards. Try changing a number."
  } else if recipe.cards.any(card => (card.stride()?.growth?.signed() else 0) < 0) {
    "Your pattern shrinks each time! It takes just {count} cards. Try changing a number."
  } else if grown_to_escape(recipe, finding.start) is not none {
    "I found it! It takes just {count} cards, but they send me round and round. Can you help me escape?"
  } else {
    "I found your pattern! It takes just {count} cards. Try changing a number."
  }
}

pub fn read_aloud(card: Card) -> Text {
  words = match card {
    :walk(stride) => "Walk {stride.steps}"
    :curve(stride, angle) => "Walk {stride.steps} curving {angle.degrees}° {angle.side.name}"
    :turn(angle) => "Turn {angle.degrees}° {angle.side.name}"
  }

  growth = card.stride()?.growth else return words
  "{words}, then {growth.steps} {growth.way.name} each time"
}
