const start = Point { x: 10.0, y: 20.0 }

expect line_path([]) == ""
expect line_path([start, Point { x: 1.256, y: -0.001 }]) == "M10 20L1.26 0"

test "a walk is a line, and a turn on the spot leaves no mark" {
  expect arc_path(Arc { start, bearing: 90.0, length: 5.0, bend: 0.0 }) == "M10 20L15 20"
  expect arc_path(Arc { start, bearing: 90.0, length: 0.0, bend: 90.0 }) == ""
}

test "a curve sweeps to the side that it bends to" {
  quarter = Arc { start, bearing: 0.0, length: 15.708, bend: 90.0 }
  expect arc_path(quarter) == "M10 20A10 10 0 0 1 20 10"
  expect arc_path(Arc { ..quarter, bend: -90.0 }) == "M10 20A10 10 0 0 0 0 10"
  expect arc_path(Arc { ..quarter, length: -15.708 }) == "M10 20A10 10 0 0 1 0 30"
}

test "a half circle is written as two quarters" {
  half = Arc { start, bearing: 0.0, length: 31.416, bend: 180.0 }
  expect arc_path(half) == "M10 20A10 10 0 0 1 20 10A10 10 0 0 1 30 20"
}
