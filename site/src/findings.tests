// What a test asks about the cards that the tortoise finds for a stroke.
import ./deck { deck_of }
import ./escape { grown_to_escape }
import ./finder { Finding, find_pattern }
import ./geometry { Point }
import ./line { Line }
import ./recipe { Card, Recipe }
import ./ring { ring_lap }
import ./shapes { line_of }
import ./speech { describe }

pub fn recipe_for(stroke: [Point]) -> Recipe { find_pattern(line_of(stroke)).recipe }

pub fn is_ring(stroke: [Point]) -> Bool { ring_lap(line_of(stroke)) is not none }

pub fn walks_in(recipe: Recipe) -> List<Int> {
  recipe.cards.filter_map(card => card.stride()?.steps)
}

// The cards that walk, of those that are found. They have to be in a Repeat.
pub fn repeated_walks(line: Line) -> List<Card> {
  recipe = find_pattern(line).recipe
  expect recipe.repeats is not none
  recipe.cards.filter(card => card is not :turn(_))
}

// This reads the cards for itself, so that it shares no mistake with `Recipe.grows`.
pub fn is_steady(recipe: Recipe) -> Bool { recipe.cards.all(card => card.stride()?.growth is none) }

// Whether the tortoise says that it goes round and round, and whether it can be helped to escape.
// A closed line needs both, and a line that travels must have neither.
pub fn signs_of_circling(finding: Finding) -> (Bool, Bool) {
  (
    describe(deck_of(finding.recipe), finding).contains("round and round"),
    grown_to_escape(finding.recipe, finding.start) is not none,
  )
}
