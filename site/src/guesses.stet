// Looks for repeats in a line. Every way of cutting it is tried with each likely length of round,
// with and without growth, and each recipe that comes of that is measured against the line.
import ./changes { Change, Kind, growing_beats, plain_changes }
import ./course { Course, course_of }
import ./cuts { Cuts, exact_ways_to_cut, ways_to_cut }
import ./deck { deck_of }
import ./finishing { Finished, finished_off }
import ./fit { Fit, corner_offsets, measure_fit }
import ./geometry { Arc, Point, shortest_turn }
import ./homecoming { comes_home_once }
import ./line { Line, Piece, round_steps, swings, trimmings }
import ./nudges { nudged_to }
import ./numbers { mean, mean_turn }
import ./oval { oval_quarters }
import ./reading { Reading, best_reading, longest_period }
import ./recipe { Card, Degrees, Recipe, Repeats, max_repeats }
import ./ring { ring_lap }
import ./rounding { Hunch, Rounding, cards_for }
import ./rhythms { repeats_its_sizes, rhythms_in }
import ./sameness { has_one_radius, lies_on_itself }
import ./trail { lay_trail }

// This is the most pieces in a whole line. Each may be a round of its own.
const most_pieces = max_repeats

// Each piece is stood for by one of the recipe's walks, in order.
pub data Guess {
  recipe: Recipe,
  start: Point,
  pieces: Frozen<List<Piece>>,
  left_out: F64,
  hunch: Hunch,
  fit: Fit,
} where recipe.repeats is not none

// The recipe has a walk for each piece, and one round fewer wouldn't. So a last round that's only
// begun counts as one.
pub spec fn repeats_as_drawn(guess: Guess) -> Bool {
  walks = guess.recipe.cards.count(card => card is not :turn(_))
  repeats = guess.recipe.repeats else return false
  walks == guess.hunch.period and (repeats - 1) * walks < guess.pieces.size <= repeats * walks
}

// The round is drawn twice in full, in at least three pieces and three quarters of the line.
pub spec fn is_seen_twice(guess: Guess) -> Bool {
  guess.pieces.size >= max(2 * guess.hunch.period, 3) and guess.left_out <= 0.25
}

spec fn reading_of(line: Line) -> Reading? {
  opaque
  finished = finished_off(line, course_of(line))
  usual = ways_to_cut(finished.line)
  exact = exact_ways_to_cut(finished.line).filter(cuts => not usual.has(cuts))
  best_reading(cut_up(finished, exact) + cut_up(finished, usual))
}

// The plain changes of size in the whole line, however a guess cuts or trims it.
pub spec fn changes_in(line: Line) -> [Change] {
  reading = reading_of(line) else return []
  plain_changes(reading)
}

// The line has a round that's drawn twice or more, in which every walk keeps its size.
pub spec fn is_drawn_alike(line: Line) -> Bool {
  reading_of(line) is some(reading) and repeats_its_sizes(rhythms_in(reading))
}

spec fn changes_in_oval(quarters: List<Piece>) -> [Change] {
  plain_changes(Reading { way: 0, whole: quarters, pieces: quarters, period: 1 })
}

// The guess's own cards pass the change's check. Whatever that check says, growth takes a card that
// grows, and long and short take two walks.
pub spec fn shows(guess: Guess, change: Change) -> Bool {
  opaque
  (recipe, pieces) = (guess.recipe, guess.pieces)
  change.is_shown_by(pieces, walks_of(recipe, pieces.size), grown_beats(recipe.cards, guess.hunch))
    and match change.kind {
      :growth => recipe.grows()
      :long_and_short => recipe.cards.count(card => card is not :turn(_)) >= 2
    }
}

// The guess's own cards pass the course's check.
pub spec fn keeps_to(guess: Guess, course: Course) -> Bool {
  opaque
  course.flaw_in(guess.recipe, guess.start, round_steps(guess.pieces, guess.hunch.period)) is none
}

// The line keeps near to its first lap, but its laps change in size, and so does a walk, plainly.
pub spec fn is_tight_spiral(line: Line) -> Bool {
  course_of(line) is :laps(outline)
    and outline.changes_size
    and changes_in(line).any(change => change.kind == :growth)
}

pub fn guesses_for(line: Line) -> List<Guess> {
  claim every guess in result { repeats_as_drawn(guess) and is_seen_twice(guess) }

  // No guess fits a closed line unless it closes, or a line that travels unless it moves on.
  claim every guess in result {
    if guess.fit.is_close() { keeps_to(guess, course_of(line)) or is_tight_spiral(line) }
  }

  // No guess fits if it misses a plain change of size.
  claim if ring_lap(line) is none and not lies_on_itself(line) {
    every guess in result {
      every change in changes_in(line) {
        if guess.fit.is_close() { shows(guess, change) }
      }
    }
  }

  // Nothing in a ring grows, and an oval's long and short may be those of its own four curves.
  claim if ring_lap(line) is some(lap) {
    every guess in result {
      if guess.fit.is_close() {
        (every change in changes_in(line) { change.kind == :growth or shows(guess, change) })
          or (oval_quarters(line, lap) is some(quarters)
            and every change in changes_in_oval(quarters) {
              change.kind == :growth or shows(guess, change)
            })
      }
    }
  }

  // Nor does anything in a line that lies on itself.
  claim if ring_lap(line) is none {
    every guess in result {
      every change in changes_in(line) {
        if guess.fit.is_close() and change.kind == :long_and_short { shows(guess, change) }
      }
    }
  }

  claim if ring_lap(line) is not none or lies_on_itself(line) or has_one_radius(line) {
    not result.any(guess => guess.recipe.grows())
  }

  claim if is_drawn_alike(line) or comes_home_once(line) {
    not result.any(guess => guess.recipe.grows())
  }

  lap = ring_lap(line) else {
    if lies_on_itself(line) { return steady_ones(guesses_along(line, [:long_and_short])) }
    if has_one_radius(line) { return steady_ones(guesses_along(line, Kind.all)) }
    if comes_home_once(line) { return ample_steady_ones(guesses_along(line, Kind.all)) }
    return guesses_along(line, Kind.all)
  }

  as_oval = steady_ones(guesses_for_oval(line, lap))
  if as_oval.any(guess => guess.fit.is_close()) { return as_oval }
  ample_steady_ones(guesses_along(line, [:long_and_short]))
}

fn steady_ones(guesses: [Guess]) -> List<Guess> {
  claim every guess in result { is_among(guess, guesses) and not guess.recipe.grows() }

  guesses.filter(guess => not guess.recipe.grows())
}

// A line that comes home has no stray tail, so a guess that leaves out more than it may run on has
// to fit the rest well. Otherwise a heart without one lobe would just pass for a pattern.
fn ample_steady_ones(guesses: [Guess]) -> List<Guess> {
  claim every guess in result { is_among(guess, guesses) and not guess.recipe.grows() }

  steady_ones(guesses).filter(guess => guess.left_out <= 0.125 or guess.fit.worst_miss <= 0.75)
}

spec fn is_among(guess: Guess, guesses: [Guess]) -> Bool {
  any other in guesses { identical(other, guess) }
}

// An oval is cut only into its own curves, since other cuts can blur it into a circle.
fn guesses_for_oval(line: Line, lap: Int) -> List<Guess> {
  claim every guess in result { repeats_as_drawn(guess) and is_seen_twice(guess) }
  claim every guess in result {
    if guess.fit.is_close() { keeps_to(guess, course_of(line)) }
  }

  claim every guess in result {
    if guess.fit.is_close() {
      oval_quarters(line, lap) is some(quarters) and every change in changes_in_oval(quarters) {
        change.kind == :growth or shows(guess, change)
      }
    }
  }

  pieces = oval_quarters(line, lap) else return []
  changes = plain_changes(Reading { way: 0, whole: pieces, pieces, period: 1 })
  guesses_from(pieces, changes.filter(change => change.kind == :long_and_short), course_of(line))
}

// A recipe only fits if it shows the line's plain changes of these kinds.
fn guesses_along(line: Line, kinds: [Kind]) -> List<Guess> {
  claim every guess in result { repeats_as_drawn(guess) and is_seen_twice(guess) }
  claim every guess in result {
    if guess.fit.is_close() { keeps_to(guess, course_of(line)) or is_tight_spiral(line) }
  }

  claim every guess in result {
    every change in changes_in(line) {
      if guess.fit.is_close() and kinds.has(change.kind) { shows(guess, change) }
    }
  }

  claim if is_drawn_alike(line) { not result.any(guess => guess.recipe.grows()) }

  var course = course_of(line)
  finished = finished_off(line, course)
  usual_cuts = ways_to_cut(finished.line)
  usual = cut_up(finished, usual_cuts)
  exact =
    cut_up(finished, exact_ways_to_cut(finished.line).filter(cuts => not usual_cuts.has(cuts)))
  reading = best_reading(exact + usual) else return []
  prove identical(reading_of(line), some(reading))
  prove identical(changes_in(line), plain_changes(reading))
  prove is_drawn_alike(line) == repeats_its_sizes(rhythms_in(reading))
  changes = plain_changes(reading).filter(change => kinds.has(change.kind))
  if changes.any(change => change.kind == :growth) { course = course.if_growing() }
  var guesses = usual.flat_map(whole => guesses_from(whole, changes, course))

  // The usual cuts may blur long curves with short ones, or leave too few whole ones to show
  // growth. Then the cut that was read is tried too, if it isn't one of them.
  any_fit = guesses.any(guess => guess.fit.is_close())
  if reading.way < exact.size and not changes.all(change => change.kind == :growth and any_fit) {
    guesses += guesses_from(reading.whole, changes, course)
  }

  prove every guess in guesses {
    if guess.fit.is_close() { keeps_to(guess, course) }
  }

  prove identical(course, course_of(line)) or is_tight_spiral(line)
  prove every guess in guesses {
    every change in changes {
      if guess.fit.is_close() { shows(guess, change) }
    }
  }

  prove every guess in guesses {
    every change in changes_in(line) {
      if guess.fit.is_close() and kinds.has(change.kind) { shows(guess, change) }
    }
  }

  if repeats_its_sizes(rhythms_in(reading)) { steady_ones(guesses) } else { guesses }
}

fn cut_up(finished: Finished, ways: [Cuts]) -> List<List<Piece>> {
  ways
    .filter(cuts => cuts.count(at => finished.from < at < finished.to) < most_pieces)
    .map(cuts => finished.cut_at(cuts))
}

fn guesses_from(whole: [Piece], changes: [Change], course: Course) -> List<Guess> {
  claim every guess in result { repeats_as_drawn(guess) and is_seen_twice(guess) }
  claim every guess in result {
    if guess.fit.is_close() { keeps_to(guess, course) }
  }

  claim every guess in result {
    every change in changes {
      if guess.fit.is_close() { shows(guess, change) }
    }
  }

  var guesses = List<Guess>()
  for (pieces, left_out) in trimmings(whole) {
    shared = Frozen.of(pieces)
    for hunch in hunches_for(pieces, changes, course) {
      if try_hunch(shared, left_out, hunch, changes, course) is some(guess) { guesses.push(guess) }
    }
  }

  guesses
}

// A repeat has to be seen twice. Any two lengths would pass for growth, so that takes more, unless
// the line is known to grow.
fn hunches_for(pieces: [Piece], changes: [Change], course: Course) -> List<Hunch> {
  claim every hunch in result { 1 <= hunch.period <= pieces.size / 2 }

  turns = swings(pieces)
  var hunches = List<Hunch>()
  for period in 1..=min(pieces.size / 2, longest_period) {
    if period > 2 and not echoes(turns, period) { continue }
    growing = growing_beats(changes, pieces, period)
    lap = course.rounds_in_lap(round_steps(pieces, period))
    for rounding in Rounding.all {
      hunches.push(Hunch { period, grows: false, rounding, growing, lap })
      if growing.has(true) or pieces.size >= max(3 * period - 1, 4) {
        hunches.push(Hunch { period, grows: true, rounding, growing })
      }
    }
  }

  hunches
}

// A long round is only worth trying if the turns roughly come round again after it. Without this
// test, a scribble would hold the page up for seconds.
fn echoes(turns: [F64], period: Int) -> Bool {
  changes =
    List.filled_by(turns.size - period, i => shortest_turn(turns[i + period] - turns[i]).abs())
  mean(changes) <= 45.0
}

fn try_hunch(
  pieces: Frozen<List<Piece>>,
  left_out: F64,
  hunch: Hunch,
  changes: [Change],
  course: Course,
) -> Guess? {
  proved require pieces.size >= max(2 * hunch.period, 3) and left_out <= 0.25
  claim if result is some(guess) { repeats_as_drawn(guess) and is_seen_twice(guess) }
  claim if result is some(guess) and guess.fit.is_close() { keeps_to(guess, course) }
  claim if result is some(guess) and guess.fit.is_close() {
    every change in changes { shows(guess, change) }
  }

  recipe = try recipe_for(pieces, hunch, course)
  cards = recipe.cards

  // The recipe is slid to lie over the line as well as it can.
  walks = walks_of(recipe, pieces.size)
  offsets = corner_offsets(pieces, walks)
  var start = Point {}
  for offset in offsets { start = start + offset / F64(offsets.size) }

  placed = walks.map(walk => Arc { ..walk, start: walk.start + start })
  var fit = measure_fit(pieces, placed, choices: hunch.period + cards.count(card => card.grows()))
  grown = grown_beats(cards, hunch)
  if not changes.all(change => change.is_shown_by(pieces, walks, grown)) {
    fit = fit.refused_for(:changes)
  }

  if fit.is_close()
      and course.flaw_in(recipe, start, round_steps(pieces, hunch.period)) is some(flaw) {
    fit = fit.refused_for(flaw)
  }

  Guess { recipe, start, pieces, left_out, hunch, fit }
}

// The recipe is turned to lie along the pieces, and counts the rounds in them.
fn recipe_for(pieces: [Piece], hunch: Hunch, course: Course) -> Recipe? {
  claim if result is some(found) {
    found.cards.count(card => card is not :turn(_)) == hunch.period
      and found.repeats is some(repeats)
      and repeats == pieces.size.ceil_div(hunch.period)
  }

  cards = try cards_for(pieces, hunch)
  if hunch.grows and not cards.any(card => card.grows()) { return none }
  var recipe = Recipe {
    facing: 0,
    cards,
    repeats: try Repeats.of(pieces.size.ceil_div(hunch.period)),
  }

  recipe.facing = best_facing(pieces, walks_of(recipe, pieces.size), hunch.rounding)

  // A lap of several rounds closes if its turns do. A single round that has to close or move on
  // needs its walks to add up as well. Tidy numbers have to do that by themselves.
  if hunch.lap != 1 or hunch.rounding == :bold or recipe.total_turn() % 360 != 0 { return recipe }
  nudged_to(recipe, course.aim(round_steps(pieces, hunch.period)))
}

// For each beat, whether its card grows, and stands only for walks that do.
fn grown_beats(cards: [Card], hunch: Hunch) -> List<Bool> {
  claim if result.has(true) { cards.any(card => card.grows()) }

  strides = cards.filter_map(card => card.stride())
  List.filled_by(hunch.period, beat => hunch.growing[beat] and strides[beat].growth is not none)
}

// The first of the recipe's walks and curves, when it starts at the origin.
fn walks_of(recipe: Recipe, count: Size) -> List<Arc> {
  deck = deck_of(recipe)
  legs = lay_trail(deck, Point {})
    .filter(leg => deck.slips[leg.move.visit.card].face is not :card(:turn(_)))
  legs[..count].map(leg => leg.arc)
}

// The walks are those of a recipe that faces 0.
fn best_facing(pieces: [Piece], walks: [Arc], rounding: Rounding) -> Degrees {
  facing = mean_turn(
    List.filled_by(pieces.size, i => pieces[i].arc.chord_bearing() - walks[i].chord_bearing())
  )
  square = (facing / 90.0).round() * 90.0
  tidy = if rounding == :bold and (facing - square).abs() <= 6.0 { square } else { facing }
  tidy.round().to_int_clamped(-180, 180).floor_mod(360)
}
