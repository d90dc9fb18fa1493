// Picks the recipe for a line.
import ./copying { copy_line }
import ./course { course_of }
import ./escape { far_repeats }
import ./geometry { Point }
import ./guesses { Guess, is_seen_twice, keeps_to, repeats_as_drawn }
import ./judgments { cannot_grow, is_tight_spiral, shows_changes_in, shows_oval }
import ./line { Line }
import ./recipe { Recipe, max_repeats }
import ./search { guesses_for }

pub data Finding {
  recipe: Recipe,
  start: Point,
  // These are all of the recipes that were tried. There's no winner if none of them fits.
  guesses: List<Guess>,
  winner: Guess?,
}

pub fn find_pattern(line: Line) -> Finding {
  // Every recipe that's tried takes part in the contest.
  claim identical(result.guesses, guesses_for(line))

  // No recipe that fits has fewer cards than the one that's shown.
  claim every guess in result.guesses {
    if guess.fit.is_close() { result.recipe.card_count() <= guess.recipe.card_count() }
  }

  // Of those that fit and have as few cards, none has less doubt.
  claim if result.winner is some(winner) {
    every guess in result.guesses {
      if guess.fit.is_close() and guess.recipe.cards.size == winner.recipe.cards.size {
        doubt(winner) <= doubt(guess)
      }
    }
  }

  // What's shown is a recipe that was tried and that fits. Only its Repeat card is turned up.
  claim if result.winner is some(winner) {
    (any guess in result.guesses { identical(guess, winner) })
      and winner.fit.is_close()
      and result.recipe.cards == winner.recipe.cards
      and result.recipe.facing == winner.recipe.facing
      and identical(result.start, winner.start)
      and result.recipe.rounds() >= min(3 * winner.recipe.rounds(), max_repeats)
  }

  // So the tortoise walks three times as many rounds as the child drew, and that's at least two.
  claim if result.winner is some(winner) { repeats_as_drawn(winner) and is_seen_twice(winner) }

  // The line is copied just when nothing fits, and the copy sets off where the child did.
  claim (result.winner is none) == not result.guesses.any(guess => guess.fit.is_close())
  claim (result.winner is none) == (result.recipe.repeats is none)
  claim if result.winner is none {
    result.recipe == copy_line(line) and identical(result.start, line.points[0])
  }

  // No recipe wins if it misses a plain change of size that was found in the line.
  claim if result.winner is some(winner) {
    shows_changes_in(line, winner) or shows_oval(line, winner)
  }

  // Only cards that close can win for a closed line, and only ones that move on with it for a line
  // that travels. `flaw_in` claims what that comes to.
  claim every guess in result.guesses {
    if guess.fit.is_close() { keeps_to(guess, course_of(line)) or is_tight_spiral(line) }
  }

  // A line that can't grow is never shown as growing or shrinking.
  claim if cannot_grow(line) { not result.recipe.grows() }

  guesses = guesses_for(line)
  winner = fewest_cards(guesses)
    else return Finding { recipe: copy_line(line), start: line.at(0), guesses, winner: none }
  repeats = far_repeats(winner.recipe, winner.start, winner.recipe.rounds())
  Finding { recipe: Recipe { ..winner.recipe, repeats }, start: winner.start, guesses, winner }
}

fn fewest_cards(guesses: [Guess]) -> Guess? {
  guesses
    .filter(guess => guess.fit.is_close())
    .min_by(guess => (guess.recipe.card_count(), doubt(guess)))
}

// This only settles a tie. A closer fit is better, but tidy numbers, steady walks and using more of
// the line are each worth a little roughness.
pub fn doubt(guess: Guess) -> Int {
  untidy = if guess.hunch.rounding == :careful { 0.35 } else { 0.0 }
  growing = 0.15 * F64(guess.recipe.cards.count(card => card.grows()))
  ((guess.fit.mean_miss + untidy + growing + 2.0 * guess.left_out) * 1000.0).to_int_clamped()
}
