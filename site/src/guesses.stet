// A guess is a recipe that has been drafted from a hunch, and measured against the line.
import ./changes { Change }
import ./course { Course }
import ./drafts { best_start, draft_recipe, walks_of }
import ./fit { Fit, measure_fit }
import ./geometry { Arc, Point }
import ./hunches { hunches_for }
import ./line { Piece, round_steps, trimmings }
import ./recipe { Card, Recipe }
import ./rounding { Hunch }

// Each piece is stood for by one of the recipe's walks, in order.
pub data Guess {
  recipe: Recipe,
  start: Point,
  pieces: Frozen<List<Piece>>,
  left_out: F64,
  hunch: Hunch,
  fit: Fit,
} where recipe.repeats is not none

// The recipe has a walk for each piece, and one round fewer wouldn't. So a last round that's only
// begun counts as one.
pub spec fn repeats_as_drawn(guess: Guess) -> Bool {
  walks = guess.recipe.cards.count(card => card is not :turn(_))
  repeats = guess.recipe.repeats else return false
  walks == guess.hunch.period and (repeats - 1) * walks < guess.pieces.size <= repeats * walks
}

// The round is drawn twice in full, in at least three pieces and three quarters of the line.
pub spec fn is_seen_twice(guess: Guess) -> Bool {
  guess.pieces.size >= max(2 * guess.hunch.period, 3) and guess.left_out <= 0.25
}

pub spec fn is_among(guess: Guess, guesses: [Guess]) -> Bool {
  any other in guesses { identical(other, guess) }
}

// The guess's own cards pass the change's check. Whatever that check says, growth takes a card that
// grows, and long and short take two walks.
pub spec fn shows(guess: Guess, change: Change) -> Bool {
  opaque
  (recipe, pieces) = (guess.recipe, guess.pieces)
  change.is_shown_by(pieces, walks_of(recipe, pieces.size), grown_beats(recipe.cards, guess.hunch))
    and match change.kind {
      :growth => recipe.grows()
      :long_and_short => recipe.cards.count(card => card is not :turn(_)) >= 2
    }
}

// The guess's own cards pass the course's check.
pub spec fn keeps_to(guess: Guess, course: Course) -> Bool {
  opaque
  course.flaw_in(guess.recipe, guess.start, round_steps(guess.pieces, guess.hunch.period)) is none
}

// `whole` is the line, cut in one way. A guess only fits if it shows the changes and keeps to the
// course.
pub fn guesses_from(whole: [Piece], changes: [Change], course: Course) -> List<Guess> {
  claim every guess in result { repeats_as_drawn(guess) and is_seen_twice(guess) }
  claim every guess in result {
    if guess.fit.is_close() { keeps_to(guess, course) }
  }

  claim every guess in result {
    every change in changes {
      if guess.fit.is_close() { shows(guess, change) }
    }
  }

  var guesses = List<Guess>()
  for (pieces, left_out) in trimmings(whole) {
    shared = Frozen.of(pieces)
    for hunch in hunches_for(pieces, changes, course) {
      if try_hunch(shared, left_out, hunch, changes, course) is some(guess) { guesses.push(guess) }
    }
  }

  guesses
}

fn try_hunch(
  pieces: Frozen<List<Piece>>,
  left_out: F64,
  hunch: Hunch,
  changes: [Change],
  course: Course,
) -> Guess? {
  proved require pieces.size >= max(2 * hunch.period, 3) and left_out <= 0.25
  claim if result is some(guess) { repeats_as_drawn(guess) and is_seen_twice(guess) }
  claim if result is some(guess) and guess.fit.is_close() { keeps_to(guess, course) }
  claim if result is some(guess) and guess.fit.is_close() {
    every change in changes { shows(guess, change) }
  }

  recipe = try draft_recipe(pieces, hunch, course)
  cards = recipe.cards
  walks = walks_of(recipe, pieces.size)
  start = best_start(pieces, walks)
  placed = walks.map(walk => Arc { ..walk, start: walk.start + start })
  var fit = measure_fit(pieces, placed, choices: hunch.period + cards.count(card => card.grows()))
  grown = grown_beats(cards, hunch)
  if not changes.all(change => change.is_shown_by(pieces, walks, grown)) {
    fit = fit.refused_for(:changes)
  }

  if fit.is_close()
      and course.flaw_in(recipe, start, round_steps(pieces, hunch.period)) is some(flaw) {
    fit = fit.refused_for(flaw)
  }

  Guess { recipe, start, pieces, left_out, hunch, fit }
}

// For each beat, whether its card grows, and stands only for walks that do.
fn grown_beats(cards: [Card], hunch: Hunch) -> List<Bool> {
  claim if result.has(true) { cards.any(card => card.grows()) }

  strides = cards.filter_map(card => card.stride())
  List.filled_by(hunch.period, beat => hunch.growing[beat] and strides[beat].growth is not none)
}
