import ./shorthand { turn, walk }

test "small stairs are repeated until they're well off the paper" {
  stairs = Recipe { facing: 90, cards: [walk(6), turn(-90), walk(8), turn(90)] }
  expect far_repeats(stairs, paper.middle() + Point { x: 1.0, y: 0.0 }, 3) == 26
}

test "a shape that closes can't escape, and is walked for whole laps" {
  square = Recipe { facing: 0, cards: [walk(50), turn(-90)] }
  expect rounds_to_escape(square, paper.middle()) is none
  expect far_repeats(square, paper.middle(), 3) == 12
}

test "a shape that would take hundreds of rounds to close stops sooner" {
  expect far_repeats(Recipe { facing: 0, cards: [walk(50), turn(143)] }, paper.middle(), 5) == 60
}
