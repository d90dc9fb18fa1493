import ./shapes { Side, flourish, line_of, on_grid, oval, slanted, spiral, stairs, star, traced }

fn travels(stroke: [Point]) -> Bool { travel_of(line_of(stroke)) is not none }

fn squares(shift: Int, count: Int) -> List<Point> {
  on_grid("U40 R40 D40 L{40 - shift} ".repeat(count))
}

test "a round's length and shift are found, at any slant" {
  slant = each(0.0, 37.0, 200.0)
  travel = travel_of(line_of(slanted(stairs(), slant))) else panic("stairs travel")
  expect travel.round == 50
  expect travel.shift.distance_to(slanted([Point { x: 30.0, y: -20.0 }], slant)[0]) < 0.5
}

test "it takes three rounds, 5 steps a round, and 20 steps in all" {
  expect travels(squares(10, 3)) and not travels(squares(25, 2))
  expect travels(squares(5, 10)) and not travels(squares(2, 20))
  expect travels(squares(5, 5)) and not travels(squares(6, 4))
}

test "a tail doesn't hide that a line travels" {
  stroke = on_grid("U40 R40 D40 L30 ".repeat(4) + "D150")
  expect travels(stroke) and travels(stroke.reversed())
}

test "rounds that go there and back, or round a bend, don't travel" {
  expect not travels(on_grid("U40 R40 D40 L25 ".repeat(3) + "U40 R40 D40 L55 ".repeat(3)))
  expect not travels(traced([Side { length: 40.0, bend: 180.0, turn: -160.0 }].repeat(4)))
  expect not travels(
    each(star(), spiral(), flourish(), oval(90.0, 60.0, 0.0, 1440.0), on_grid("R9"))
  )
}
