// Draws exact patterns of straight walks and sharp corners, and checks that they're read as that.
import ./cuts { exact_ways_to_cut, ways_to_cut }
import ./finder { find_pattern }
import ./recipe { Degrees }
import ./shapes { Side, line_of, traced }

type Shape = stairs | zigzag | shallow_zigzag | towers | oblong

fn Shape.turns(self) -> List<Int> {
  match self {
    :stairs => [-90, 90]
    :zigzag => [-120, 120]
    :shallow_zigzag => [-60, 60]
    :towers => [90, 90, -90, -90]
    :oblong => [90, 90]
  }
}

type Short = Int where 6 <= it <= 15
type Long = Int where 25 <= it <= 60
type Rounds = Int where 3 <= it <= 5

test "a short walk between two corners is a walk between two turns, and not a curve" (
  shape: Shape,
  short: Short,
  long: Long,
  short_first: Bool,
  rounds: Rounds,
  slant: Degrees,
) {
  set_time_limit(120s)
  turns = shape.turns()
  sides = List.filled_by(rounds * turns.size, i => Side {
    length: F64(if (i % 2 == 0) == short_first { short } else { long }),
    turn: F64(turns[i % turns.size]),
  })

  cards = find_pattern(line_of(traced(sides, F64(slant)))).recipe.cards
  expect cards.size == 2 * turns.size
  for round in cards.chunks(2) {
    expect round is [:walk(stride), :turn(angle)]
      and [short, long].any(steps => (stride.steps - steps).abs() <= 2)
      and (angle.degrees - turns[0].abs()).abs() <= 10
  }
}

type Brief = Int where 9 <= it <= 30

test "a pattern still repeats if it goes on until the pencil runs out" (
  shape: Shape,
  steps: Brief,
  slant: Degrees,
) {
  set_time_limit(120s)
  turns = shape.turns()
  sides =
    List.filled_by(3000 / steps, i => Side { length: F64(steps), turn: F64(turns[i % turns.size]) })
  expect find_pattern(line_of(traced(sides, F64(slant)))).recipe.repeats is not none
}

// Angles are in twenty-fourths of a turn, so that walks often run right along a compass point.
type Slant = Int where 0 <= it < 24
type Sharpness = Int where 5 <= it <= 10

data Stretch { steps: Long, sharpness: Sharpness, goes_left: Bool }

test "a line of straight walks is only ever cut at its corners" (
  stretches: [Stretch],
  slant: Slant,
) {
  sides = stretches.first_items(6).map(stretch => Side {
    length: F64(stretch.steps),
    turn: F64(stretch.sharpness) * (if stretch.goes_left { -15.0 } else { 15.0 }),
  })

  if sides.is_empty() { return }
  line = line_of(traced(sides, 15.0 * F64(slant)))
  corners = List.filled_by(sides.size - 1, i => sides[..=i].sum(side => side.length))
  for cuts in ways_to_cut(line) + exact_ways_to_cut(line) {
    expect cuts.all(at => corners.any(corner => (F64(at) - corner).abs() <= 1.0))
  }
}
