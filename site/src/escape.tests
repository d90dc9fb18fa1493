import ./recipe { Angle, Degrees, Steps }
import ./shorthand { curve, turn, walk }

test "small stairs are repeated until they're well off the paper" {
  stairs = Recipe { facing: 90, cards: [walk(6), turn(-90), walk(8), turn(90)] }
  expect far_repeats(stairs, paper.middle() + Point { x: 1.0, y: 0.0 }, 3) == 26
}

test "a shape that closes can't escape, and is walked for whole laps" {
  square = Recipe { facing: 0, cards: [walk(50), turn(-90)] }
  expect rounds_to_escape(square, paper.middle()) is none
  expect far_repeats(square, paper.middle(), 3) == 12
}

test "nor can one that closes to within a step, though it would creep away in the end" {
  cards = [walk(60), turn(127), walk(100), turn(143), walk(79), turn(90)]
  triangle = Recipe { facing: 0, cards, repeats: max_repeats }
  expect leaves_paper(triangle) and far_repeats(triangle, paper.middle(), 2) == 6
  expect grown_to_escape(triangle, paper.middle()) is not none
}

test "a shape that would take hundreds of rounds to close stops sooner" {
  expect far_repeats(Recipe { facing: 0, cards: [walk(50), turn(143)] }, paper.middle(), 5) == 60
}

test "a star grows to escape, but stairs need no help" {
  star = Recipe { facing: 0, cards: [walk(100), turn(144)], repeats: 15 }
  expect grown_to_escape(star, paper.middle())?.cards == [walk(100, growth: 10), turn(144)]
  stairs = Recipe { facing: 0, cards: [walk(9), turn(90), walk(9), turn(-90)], repeats: 2 }
  expect grown_to_escape(stairs, paper.middle()) is none
}

test "a recipe that was grown to escape ends up off the paper" (steps: Steps, angle: Angle) {
  recipe = Recipe { facing: 0, cards: [walk(steps), :turn(angle)], repeats: 3 }
  grown = grown_to_escape(recipe, paper.middle()) else return
  expect lay_trail(deck_of(grown), paper.middle()).last() is some(leg)
    and not paper.holds(leg.arc.end())
}

type Small = Int where 5 <= it <= 60
type Gain = Int where 1 <= it <= 3
type Bend = Int where 0 <= it <= 180

fn leaves_paper(recipe: Recipe) -> Bool {
  lay_trail(deck_of(recipe), paper.middle()).any(leg => not paper.holds(leg.arc.end()))
}

test "any walk that grows or shrinks is repeated until it's off the paper, if it can get there" (
  steps: Small,
  bend: Bend,
  angle: Angle,
  gain: Gain,
  facing: Degrees,
) {
  recipe = Recipe { facing, cards: [curve(steps, bend, growth: each(gain, -gain)), :turn(angle)] }
  repeats = far_repeats(recipe, paper.middle(), 3)
  expect leaves_paper(Recipe { ..recipe, repeats })
    == leaves_paper(Recipe { ..recipe, repeats: max_repeats })
}

test "any steady walk that stays on the paper can be helped off it" (
  steps: Small,
  bend: Bend,
  angle: Angle,
  facing: Degrees,
) {
  recipe = Recipe { facing, cards: [curve(steps, bend), :turn(angle)], repeats: max_repeats }
  if leaves_paper(recipe) { return }
  expect grown_to_escape(recipe, paper.middle()) is some(grown) and leaves_paper(grown)
}

expect repeated_anyway(Recipe { facing: 0, cards: [turn(90)] }, paper.middle()) is none
expect repeated_anyway(Recipe { facing: 0, cards: [curve(9, 90)] }, paper.middle()) is not none
