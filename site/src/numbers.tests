expect mean([]) == 0.0 and mean([1.0, 2.0, 6.0]) == 3.0
expect mean_turn([170.0, -178.0]) == 176.0
expect trend([5.0]) == 0.0 and trend([10.0, 15.0, 16.0]) == 3.0

test "similar sizes are rounded together, whatever their signs" {
  values = [87.0, 0.0, -93.0, 40.0, 8.0]
  expect round_together(values, size => size + 10.0) == [90.0, 0.0, -90.0, 40.0, 8.0]
}

test "a chain of near neighbors doesn't become one group" {
  expect round_together([10.0, 14.0, 18.0], size => size + 5.0) == [12.0, 12.0, 18.0]
}

test "a turn moves to a favorite only if it's near one" {
  turns = [141.0, -97.0, 4.0, 104.0, 355.0, 265.0]
  expect turns.map(favorite_turn) == [144.0, -90.0, 0.0, 104.0, 360.0, 270.0]
}

expect [77.0, -68.0, 12.0, -171.0].map(tidy_angle) == [90.0, -70.0, 10.0, -180.0]
