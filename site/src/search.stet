// Looks for repeats in a line. It judges the whole line first, and then chooses which ways of
// cutting it are tried, and which of the guesses count.
import ./changes { Change, plain_changes }
import ./course { Course, course_of }
import ./cuts { Cuts, exact_ways_to_cut, ways_to_cut }
import ./finishing { Finished, finished_off }
import ./guesses { Guess, guesses_from, is_among, is_seen_twice, keeps_to, repeats_as_drawn, shows }
import ./homecoming { comes_home_once, most_run_on }
import ./judgments {
  cannot_grow, changes_in, is_drawn_alike, is_tight_spiral, only_seems_to_grow, reading_of,
  shows_changes_in, shows_oval,
}
import ./line { Line, Piece }
import ./oval { oval_quarters }
import ./reading { best_reading }
import ./recipe { max_repeats }
import ./rhythms { repeats_its_sizes, rhythms_along, rhythms_in }
import ./ring { ring_lap }
import ./sameness { has_one_radius, lies_on_itself }
import ./steadiness { changes_to_show, guesses_allowed, steadiness_of }

// This is the most pieces in a whole line. Each may be a round of its own.
const most_pieces = max_repeats

// A guess fits well if it has a quarter of the usual allowance to spare.
const most_miss_of_good_fit = 0.75

pub fn guesses_for(line: Line) -> List<Guess> {
  claim every guess in result { repeats_as_drawn(guess) and is_seen_twice(guess) }

  // No guess fits a closed line unless it closes, or a line that travels unless it moves on.
  claim every guess in result {
    if guess.fit.is_close() { keeps_to(guess, course_of(line)) or is_tight_spiral(line) }
  }

  // No guess fits if it misses a plain change of size. An oval's may be those of its own curves.
  claim every guess in result {
    if guess.fit.is_close() { shows_changes_in(line, guess) or shows_oval(line, guess) }
  }

  claim if cannot_grow(line) { not result.any(guess => guess.recipe.grows()) }

  course = course_of(line)
  as_oval = guesses_for_oval(line, course)
  if as_oval.any(guess => guess.fit.is_close()) { return as_oval }
  guesses = guesses_along(line, course)
  if has_no_tail(line, course) { without_lost_parts(guesses) } else { guesses }
}

// An oval is cut only into its own curves, since other cuts can blur it into a circle. They're all
// of one shape, so their period is 1.
fn guesses_for_oval(line: Line, course: Course) -> List<Guess> {
  claim every guess in result { repeats_as_drawn(guess) and is_seen_twice(guess) }
  claim every guess in result {
    if guess.fit.is_close() { keeps_to(guess, course) and shows_oval(line, guess) }
  }

  claim not result.any(guess => guess.recipe.grows())

  lap = ring_lap(line) else return []
  quarters = oval_quarters(line, lap) else return []
  changes = changes_to_show(plain_changes(quarters, 1, rhythms_along(quarters)), :ring)
  guesses_allowed(guesses_from(quarters, changes, course), :ring)
}

fn guesses_along(line: Line, drawn_course: Course) -> List<Guess> {
  proved require identical(drawn_course, course_of(line))
  claim every guess in result { repeats_as_drawn(guess) and is_seen_twice(guess) }
  claim every guess in result {
    if guess.fit.is_close() { keeps_to(guess, drawn_course) or is_tight_spiral(line) }
  }

  claim every guess in result {
    if guess.fit.is_close() { shows_changes_in(line, guess) }
  }

  claim if cannot_grow(line) { not result.any(guess => guess.recipe.grows()) }

  finished = finished_off(line, drawn_course)
  usual_cuts = ways_to_cut(finished.line)
  usual = cut_up(finished, usual_cuts)
  exact =
    cut_up(finished, exact_ways_to_cut(finished.line).filter(cuts => not usual_cuts.has(cuts)))
  reading = best_reading(exact + usual) else return []
  prove identical(reading_of(line), some(reading))
  rhythms = rhythms_in(reading)
  prove is_drawn_alike(line) == repeats_its_sizes(rhythms)
  steadiness = steadiness_of(line, rhythms)
  prove cannot_grow(line) == (steadiness is not none)
  prove only_seems_to_grow(line) == (steadiness?.overrules_growth == true)
  changes = changes_to_show(plain_changes(reading.pieces, reading.period, rhythms), steadiness)
  prove identical(changes_in(line), changes)
  grows = changes.any(change => change.kind == :growth)
  course = if grows { drawn_course.if_growing() } else { drawn_course }
  prove identical(course, drawn_course) or is_tight_spiral(line)
  spare: List<Piece>? = if reading.way < exact.size { reading.whole } else { none }
  guesses_allowed(guesses_from_cuts(usual, spare, changes, course), steadiness)
}

// The usual cuts may blur long curves with short ones, or leave too few whole ones to show growth.
// Then the `spare` is tried too, which is the cut that was read, if it isn't one of them.
fn guesses_from_cuts(
  usual: [List<Piece>],
  spare: List<Piece>?,
  changes: [Change],
  course: Course,
) -> List<Guess> {
  claim every guess in result { repeats_as_drawn(guess) and is_seen_twice(guess) }
  claim every guess in result {
    if guess.fit.is_close() { keeps_to(guess, course) }
  }

  claim every guess in result {
    every change in changes {
      if guess.fit.is_close() { shows(guess, change) }
    }
  }

  var guesses = usual.flat_map(whole => guesses_from(whole, changes, course))
  any_fit = guesses.any(guess => guess.fit.is_close())
  if spare is some(whole) and not changes.all(change => change.kind == :growth and any_fit) {
    guesses += guesses_from(whole, changes, course)
  }

  guesses
}

pub fn cut_up(finished: Finished, ways: [Cuts]) -> List<List<Piece>> {
  ways
    .filter(cuts => cuts.count(at => finished.from < at < finished.to) < most_pieces)
    .map(cuts => finished.cut_at(cuts))
}

// A line that comes home ends where it should, so it has no stray tail to leave out. Unless it's a
// ring, it's let off if it lies on itself or has one radius, since then it's much alike all along.
fn has_no_tail(line: Line, course: Course) -> Bool {
  course is :ring(_)
    or (comes_home_once(line) and not lies_on_itself(line) and not has_one_radius(line))
}

// A guess that leaves out more than such a line may run on has to fit the rest well. Otherwise a
// heart without one lobe would just pass for a pattern.
fn without_lost_parts(guesses: [Guess]) -> List<Guess> {
  claim every guess in result { is_among(guess, guesses) }

  guesses.filter(guess => {
    guess.left_out <= most_run_on or guess.fit.worst_miss <= most_miss_of_good_fit
  })
}
