// Looks for repeats in a line. It judges the whole line first, and then chooses which ways of
// cutting it are tried, and which of the guesses count.
import ./changes { Change, Kind, plain_changes }
import ./course { course_of }
import ./cuts { Cuts, exact_ways_to_cut, ways_to_cut }
import ./finishing { Finished, finished_off }
import ./guesses { Guess, guesses_from, is_seen_twice, keeps_to, repeats_as_drawn, shows }
import ./homecoming { comes_home_once }
import ./line { Line, Piece }
import ./oval { oval_quarters }
import ./reading { Reading, best_reading }
import ./recipe { max_repeats }
import ./rhythms { repeats_its_sizes, rhythms_in }
import ./ring { ring_lap }
import ./sameness { has_one_radius, lies_on_itself }

// This is the most pieces in a whole line. Each may be a round of its own.
const most_pieces = max_repeats

spec fn reading_of(line: Line) -> Reading? {
  opaque
  finished = finished_off(line, course_of(line))
  usual = ways_to_cut(finished.line)
  exact = exact_ways_to_cut(finished.line).filter(cuts => not usual.has(cuts))
  best_reading(cut_up(finished, exact) + cut_up(finished, usual))
}

// The plain changes of size in the whole line, however a guess cuts or trims it.
pub spec fn changes_in(line: Line) -> [Change] {
  reading = reading_of(line) else return []
  plain_changes(reading)
}

// The line has a round that's drawn twice or more, in which every walk keeps its size.
pub spec fn is_drawn_alike(line: Line) -> Bool {
  reading_of(line) is some(reading) and repeats_its_sizes(rhythms_in(reading))
}

spec fn changes_in_oval(quarters: List<Piece>) -> [Change] {
  plain_changes(Reading { way: 0, whole: quarters, pieces: quarters, period: 1 })
}

// The line keeps near to its first lap, but its laps change in size, and so does a walk, plainly.
pub spec fn is_tight_spiral(line: Line) -> Bool {
  course_of(line) is :laps(outline)
    and outline.changes_size
    and changes_in(line).any(change => change.kind == :growth)
}

pub fn guesses_for(line: Line) -> List<Guess> {
  claim every guess in result { repeats_as_drawn(guess) and is_seen_twice(guess) }

  // No guess fits a closed line unless it closes, or a line that travels unless it moves on.
  claim every guess in result {
    if guess.fit.is_close() { keeps_to(guess, course_of(line)) or is_tight_spiral(line) }
  }

  // No guess fits if it misses a plain change of size.
  claim if ring_lap(line) is none and not lies_on_itself(line) {
    every guess in result {
      every change in changes_in(line) {
        if guess.fit.is_close() { shows(guess, change) }
      }
    }
  }

  // Nothing in a ring grows, and an oval's long and short may be those of its own four curves.
  claim if ring_lap(line) is some(lap) {
    every guess in result {
      if guess.fit.is_close() {
        (every change in changes_in(line) { change.kind == :growth or shows(guess, change) })
          or (oval_quarters(line, lap) is some(quarters)
            and every change in changes_in_oval(quarters) {
              change.kind == :growth or shows(guess, change)
            })
      }
    }
  }

  // Nor does anything in a line that lies on itself.
  claim if ring_lap(line) is none {
    every guess in result {
      every change in changes_in(line) {
        if guess.fit.is_close() and change.kind == :long_and_short { shows(guess, change) }
      }
    }
  }

  claim if ring_lap(line) is not none or lies_on_itself(line) or has_one_radius(line) {
    not result.any(guess => guess.recipe.grows())
  }

  claim if is_drawn_alike(line) or comes_home_once(line) {
    not result.any(guess => guess.recipe.grows())
  }

  lap = ring_lap(line) else {
    if lies_on_itself(line) { return steady_ones(guesses_along(line, [:long_and_short])) }
    if has_one_radius(line) { return steady_ones(guesses_along(line, Kind.all)) }
    if comes_home_once(line) { return ample_steady_ones(guesses_along(line, Kind.all)) }
    return guesses_along(line, Kind.all)
  }

  as_oval = steady_ones(guesses_for_oval(line, lap))
  if as_oval.any(guess => guess.fit.is_close()) { return as_oval }
  ample_steady_ones(guesses_along(line, [:long_and_short]))
}

fn steady_ones(guesses: [Guess]) -> List<Guess> {
  claim every guess in result { is_among(guess, guesses) and not guess.recipe.grows() }

  guesses.filter(guess => not guess.recipe.grows())
}

// A line that comes home has no stray tail, so a guess that leaves out more than it may run on has
// to fit the rest well. Otherwise a heart without one lobe would just pass for a pattern.
fn ample_steady_ones(guesses: [Guess]) -> List<Guess> {
  claim every guess in result { is_among(guess, guesses) and not guess.recipe.grows() }

  steady_ones(guesses).filter(guess => guess.left_out <= 0.125 or guess.fit.worst_miss <= 0.75)
}

spec fn is_among(guess: Guess, guesses: [Guess]) -> Bool {
  any other in guesses { identical(other, guess) }
}

// An oval is cut only into its own curves, since other cuts can blur it into a circle.
fn guesses_for_oval(line: Line, lap: Int) -> List<Guess> {
  claim every guess in result { repeats_as_drawn(guess) and is_seen_twice(guess) }
  claim every guess in result {
    if guess.fit.is_close() { keeps_to(guess, course_of(line)) }
  }

  claim every guess in result {
    if guess.fit.is_close() {
      oval_quarters(line, lap) is some(quarters) and every change in changes_in_oval(quarters) {
        change.kind == :growth or shows(guess, change)
      }
    }
  }

  pieces = oval_quarters(line, lap) else return []
  changes = plain_changes(Reading { way: 0, whole: pieces, pieces, period: 1 })
  guesses_from(pieces, changes.filter(change => change.kind == :long_and_short), course_of(line))
}

// A recipe only fits if it shows the line's plain changes of these kinds.
fn guesses_along(line: Line, kinds: [Kind]) -> List<Guess> {
  claim every guess in result { repeats_as_drawn(guess) and is_seen_twice(guess) }
  claim every guess in result {
    if guess.fit.is_close() { keeps_to(guess, course_of(line)) or is_tight_spiral(line) }
  }

  claim every guess in result {
    every change in changes_in(line) {
      if guess.fit.is_close() and kinds.has(change.kind) { shows(guess, change) }
    }
  }

  claim if is_drawn_alike(line) { not result.any(guess => guess.recipe.grows()) }

  var course = course_of(line)
  finished = finished_off(line, course)
  usual_cuts = ways_to_cut(finished.line)
  usual = cut_up(finished, usual_cuts)
  exact =
    cut_up(finished, exact_ways_to_cut(finished.line).filter(cuts => not usual_cuts.has(cuts)))
  reading = best_reading(exact + usual) else return []
  prove identical(reading_of(line), some(reading))
  prove identical(changes_in(line), plain_changes(reading))
  prove is_drawn_alike(line) == repeats_its_sizes(rhythms_in(reading))
  changes = plain_changes(reading).filter(change => kinds.has(change.kind))
  if changes.any(change => change.kind == :growth) { course = course.if_growing() }
  var guesses = usual.flat_map(whole => guesses_from(whole, changes, course))

  // The usual cuts may blur long curves with short ones, or leave too few whole ones to show
  // growth. Then the cut that was read is tried too, if it isn't one of them.
  any_fit = guesses.any(guess => guess.fit.is_close())
  if reading.way < exact.size and not changes.all(change => change.kind == :growth and any_fit) {
    guesses += guesses_from(reading.whole, changes, course)
  }

  prove every guess in guesses {
    if guess.fit.is_close() { keeps_to(guess, course) }
  }

  prove identical(course, course_of(line)) or is_tight_spiral(line)
  prove every guess in guesses {
    every change in changes {
      if guess.fit.is_close() { shows(guess, change) }
    }
  }

  prove every guess in guesses {
    every change in changes_in(line) {
      if guess.fit.is_close() and kinds.has(change.kind) { shows(guess, change) }
    }
  }

  if repeats_its_sizes(rhythms_in(reading)) { steady_ones(guesses) } else { guesses }
}

fn cut_up(finished: Finished, ways: [Cuts]) -> List<List<Piece>> {
  ways
    .filter(cuts => cuts.count(at => finished.from < at < finished.to) < most_pieces)
    .map(cuts => finished.cut_at(cuts))
}
