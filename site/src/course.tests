import ./shapes { line_of, on_grid }
import ./shorthand { turn, walk }

test "a lap closes if it ends within a step, facing the same way, and nothing in it grows" {
  (last, degrees, growth, is_closed) = each(
    (50, 90, 0, true),
    (49, 90, 0, false),
    (48, 90, 0, false),
    (50, 91, 0, false),
    (50, 90, 1, false),
  )
  cards = [walk(50), turn(90)].repeat(3) + [walk(last, growth: growth), turn(degrees)]
  expect closes(Recipe { facing: 0, cards }, 1) == is_closed
}

test "equal turns close if they're right to the nearest degree, and in just so many rounds" {
  (sides, degrees) = each((4, 90), (5, 144), (7, 51), (7, 103), (11, 33), (2, 180))
  closing = [-1, 0, 1].map(off => {
    closes(Recipe { facing: 0, cards: [walk(50), turn(each(1, -1) * (degrees + off))] }, sides)
  })

  expect closing == [false, true, false]
  expect not closes(Recipe { facing: 0, cards: [walk(50), turn(degrees)] }, sides + 1)
}

test "cards that close are refused if they stray by over a tenth from an outline, but not a ring" {
  (height, flaw): (Int, Flaw?) = each((49, none), (51, some(:drift)))
  recipe = Recipe { facing: 0, cards: [walk(height), turn(90), walk(100), turn(90)] }
  lap = "U40 R100 D40 L100 "
  expect course_of(line_of(on_grid(lap.repeat(2)))).flaw_in(recipe, Point {}, 140.0) == flaw
  expect course_of(line_of(on_grid(lap))).flaw_in(recipe, Point {}, 140.0) is none
  expect course_of(line_of(on_grid(lap))).flaw_in(recipe, Point {}, 280.0) == :gap
}

test "cards move on if they go about the same way and as far, and don't turn the tortoise" {
  (across, degrees, is_moving_on) = each(
    (20, 90, true),
    (22, 90, true),
    (24, 90, false),
    (16, 90, false),
    (20, 91, false),
    (0, 90, false),
  )
  cards = [
    walk(50),
    turn(90),
    walk(30 + across),
    turn(90),
    walk(50),
    turn(90),
    walk(30),
    turn(degrees),
  ]
  expect moves_on(Recipe { facing: 0, cards }, Point { x: 20.0 }) == is_moving_on
  expect not moves_on(Recipe { facing: each(15, 180), cards }, Point { x: 20.0 })
}

test "a line that travels isn't closed, even if it keeps within a tenth of its first lap" {
  line = line_of(on_grid("U40 R220 D40 L215 ".repeat(5)))
  expect outline_of(line) is not none and course_of(line) is :travelling(_)
}
