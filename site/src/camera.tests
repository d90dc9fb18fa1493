expect home.view_box() == "-10 -10 260 200"

test "the paper is centered on a wide stage and on a tall one" {
  wide = Point { x: 1000.0, y: 400.0 }
  expect home.point_under(Point { x: 260.0, y: 20.0 }, wide) == Point { x: 0.0, y: 0.0 }
  tall = Point { x: 520.0, y: 900.0 }
  expect home.point_under(Point { x: 500.0, y: 630.0 }, tall) == Point { x: 240.0, y: 180.0 }
}
