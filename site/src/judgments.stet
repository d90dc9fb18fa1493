// What the claims say about a whole line. These are written out apart from the code that they
// check, so that one slip can't change both.
import ./changes { Change, plain_changes }
import ./course { course_of }
import ./cuts { exact_ways_to_cut, ways_to_cut }
import ./finishing { finished_off }
import ./guesses { Guess, shows }
import ./homecoming { comes_home_once }
import ./line { Line }
import ./oval { oval_quarters }
import ./reading { Reading, best_reading }
import ./rhythms { repeats_its_sizes, rhythms_along, rhythms_in }
import ./ring { ring_lap }
import ./sameness { has_one_radius, lies_on_itself }
import ./search { cut_up }

pub spec fn reading_of(line: Line) -> Reading? {
  opaque
  finished = finished_off(line, course_of(line))
  usual = ways_to_cut(finished.line)
  exact = exact_ways_to_cut(finished.line).filter(cuts => not usual.has(cuts))
  best_reading(cut_up(finished, exact) + cut_up(finished, usual))
}

// The line has a round that's drawn twice or more, in which every walk keeps its size.
pub spec fn is_drawn_alike(line: Line) -> Bool {
  reading_of(line) is some(reading) and repeats_its_sizes(rhythms_in(reading))
}

// Any growth that's found in such a line is a mistake.
pub spec fn only_seems_to_grow(line: Line) -> Bool {
  ring_lap(line) is not none or lies_on_itself(line) or is_drawn_alike(line)
}

pub spec fn cannot_grow(line: Line) -> Bool {
  only_seems_to_grow(line) or has_one_radius(line) or comes_home_once(line)
}

// The plain changes of size in the whole line, however a guess cuts or trims it.
pub spec fn changes_in(line: Line) -> [Change] {
  reading = reading_of(line) else return []
  plain_changes(reading.pieces, reading.period, rhythms_in(reading))
    .filter(change => change.kind == :long_and_short or not only_seems_to_grow(line))
}

pub spec fn shows_changes_in(line: Line, guess: Guess) -> Bool {
  every change in changes_in(line) { shows(guess, change) }
}

// The line is an oval, and the guess shows any long and short in its own four curves.
pub spec fn shows_oval(line: Line, guess: Guess) -> Bool {
  ring_lap(line) is some(lap)
    and oval_quarters(line, lap) is some(quarters)
    and every change in plain_changes(quarters, 1, rhythms_along(quarters)) {
      change.kind == :growth or shows(guess, change)
    }
}

// The line keeps near to its first lap, but its laps change in size, and so does a walk, plainly.
pub spec fn is_tight_spiral(line: Line) -> Bool {
  course_of(line) is :laps(outline)
    and outline.changes_size
    and changes_in(line).any(change => change.kind == :growth)
}
