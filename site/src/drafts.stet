// Builds the recipe for a hunch, and places it over the line.
import ./course { Course }
import ./deck { deck_of }
import ./fit { corner_offsets }
import ./geometry { Arc, Point }
import ./line { Piece, round_steps }
import ./nudges { nudged_to }
import ./numbers { mean_turn }
import ./recipe { Degrees, Recipe, Repeats }
import ./rounding { Hunch, Rounding, cards_for }
import ./trail { lay_trail }

// The recipe is turned to lie along the pieces, and counts the rounds in them.
pub fn draft_recipe(pieces: [Piece], hunch: Hunch, course: Course) -> Recipe? {
  claim if result is some(found) {
    found.cards.count(card => card is not :turn(_)) == hunch.period
      and found.repeats is some(repeats)
      and repeats == pieces.size.ceil_div(hunch.period)
  }

  cards = try cards_for(pieces, hunch)
  if hunch.grows and not cards.any(card => card.grows()) { return none }
  var recipe = Recipe {
    facing: 0,
    cards,
    repeats: try Repeats.of(pieces.size.ceil_div(hunch.period)),
  }

  recipe.facing = best_facing(pieces, walks_of(recipe, pieces.size), hunch.rounding)

  // A lap of several rounds closes if its turns do. A single round that has to close or move on
  // needs its walks to add up as well. Tidy numbers have to do that by themselves.
  if hunch.lap != 1 or hunch.rounding == :bold or recipe.total_turn() % 360 != 0 { return recipe }
  nudged_to(recipe, course.aim(round_steps(pieces, hunch.period)))
}

// The first of the recipe's walks and curves, when it starts at the origin.
pub fn walks_of(recipe: Recipe, count: Size) -> List<Arc> {
  deck = deck_of(recipe)
  legs = lay_trail(deck, Point {})
    .filter(leg => deck.slips[leg.move.visit.card].face is not :card(:turn(_)))
  legs[..count].map(leg => leg.arc)
}

// The walks are those of a recipe that faces 0.
fn best_facing(pieces: [Piece], walks: [Arc], rounding: Rounding) -> Degrees {
  facing = mean_turn(
    List.filled_by(pieces.size, i => pieces[i].arc.chord_bearing() - walks[i].chord_bearing())
  )
  square = (facing / 90.0).round() * 90.0
  tidy = if rounding == :bold and (facing - square).abs() <= 6.0 { square } else { facing }
  tidy.round().to_int_clamped(-180, 180).floor_mod(360)
}

// Where the walks have to set off from, to lie over the pieces as well as they can.
pub fn best_start(pieces: [Piece], walks: [Arc]) -> Point {
  offsets = corner_offsets(pieces, walks)
  var start = Point {}
  for offset in offsets { start = start + offset / F64(offsets.size) }

  start
}
