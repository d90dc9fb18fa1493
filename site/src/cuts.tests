import ./shapes { circle, line_of, spiral, stairs, waves }

test "a staircase is cut at its corners, and nowhere else" {
  expect ways_to_cut(line_of(stairs())) == [[30, 50, 80, 100, 130, 150, 180]]
}

test "curves have no corners" {
  stroke = each(circle(), spiral(), waves())
  expect sharp_corners(line_of(stroke)).is_empty()
}

test "a wave is cut where it crosses its middle" {
  line = line_of(waves())
  cuts = cut_between(line, [], bearings => changes_of_bend(bearings, flank: 18.0))
  expect cuts.map(at => (line.at(at).x / 3.0).round() * 3.0) == [60.0, 90.0, 120.0, 150.0, 180.0]
}

test "a wobble across a compass point makes one cut" {
  expect compass_points([80.0, 91.0, 88.0, 95.0, 170.0, 181.0], 90.0, 0.0) == [1, 5]
}
