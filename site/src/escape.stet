// Chooses the number on the Repeat card, so that the tortoise walks far past the child's line.
import ./course { closes }
import ./deck { deck_of }
import ./geometry { Point, paper }
import ./recipe { Card, Recipe, Repeats, Stride, max_repeats }
import ./trail { lay_trail }

// The tortoise has escaped when it's this many steps from the middle of the paper.
const escape_distance = 260.0

// A pattern that only goes round and round is walked for about this many rounds at most.
const longest_circling = 60

// Hundreds of rounds of a longer recipe would be too much to redraw as a slider moves.
const most_cards_to_repeat = 48

// `drawn` is the number of rounds that the child drew.
pub fn far_repeats(recipe: Recipe, start: Point, drawn: Repeats) -> Repeats {
  claim result >= min(3 * drawn, max_repeats)

  least = 3 * drawn
  enough = rounds_to_escape(recipe, start) else min(whole_laps(recipe, least), longest_circling)
  min(max(enough, least), max_repeats)
}

// A star or a square only goes round and round. This makes its walks grow, if that gets it away.
pub fn grown_to_escape(recipe: Recipe, start: Point) -> Recipe? {
  if recipe.repeats is none or rounds_to_escape(recipe, start) is not none { return none }
  grown = Recipe { ..recipe, cards: recipe.cards.map(growing) }
  Recipe { ..grown, repeats: try Repeats.of(try rounds_to_escape(grown, start)) }
}

fn growing(card: Card) -> Card {
  stride = card.stride() else return card
  card.with_stride(Stride { steps: stride.steps }.with_growth_toggled())
}

// Puts a Repeat card round cards that have none, if any of them walks.
pub fn repeated_anyway(recipe: Recipe, start: Point) -> Recipe? {
  if recipe.repeats is not none or recipe.cards.size > most_cards_to_repeat { return none }
  if recipe.cards.all(card => card is :turn(_)) { return none }
  Recipe { ..recipe, repeats: far_repeats(recipe, start, 2) }
}

// This is none if no number of repeats would get the tortoise away.
fn rounds_to_escape(recipe: Recipe, start: Point) -> Int? {
  // Whole numbers seldom close exactly, and what's left over would add up to a smear.
  if closes(recipe, 1) { return none }
  legs = lay_trail(deck_of(Recipe { ..recipe, repeats: max_repeats }), start)
  far = legs.first_where(leg => leg.arc.end().distance_to(paper.middle()) > escape_distance)
  if far is some(leg) { return leg.move.visit.round_index() + 1 }

  // A slow spiral runs out of repeats before it's that far, so it goes as far as it can.
  if recipe.cards.all(card => card.gain() == 0) { return none }
  last_outside = try legs.last_where(leg => not paper.holds(leg.arc.end()))
  last_outside.move.visit.round_index() + 1
}

// The fewest rounds, from `least` up, after which the tortoise faces the way it began.
fn whole_laps(recipe: Recipe, least: Int) -> Int {
  lap = 360 / Int(recipe.total_turn().floor_mod(360).gcd(360))
  least.ceil_div(lap) * lap
}
