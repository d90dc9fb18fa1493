expect home.view_box() == "-10 -10 260 200"

test "the paper is centered on a wide stage and on a tall one" {
  wide = Point { x: 1000.0, y: 400.0 }
  expect home.point_under(Point { x: 260.0, y: 20.0 }, wide) == Point { x: 0.0, y: 0.0 }
  tall = Point { x: 520.0, y: 900.0 }
  expect home.point_under(Point { x: 500.0, y: 630.0 }, tall) == Point { x: 240.0, y: 180.0 }
}

test "the camera stays home while the tortoise is well inside the paper" {
  expect Camera.framing(Bounds.around([Point { x: 50.0, y: 50.0 }, Point { x: 150.0, y: 90.0 }]))
    == home
}

test "the camera ends up showing the paper and wherever the tortoise has been" (x: i16, y: i16) {
  far = Point { x: F64(x), y: F64(y) }
  target = Camera.framing(Bounds.around([paper.middle(), far]))
  var camera = home
  for _ in 0..200 { camera = camera.toward(target, 0.016) }

  expect camera == target
  stage = Point { x: 260.0, y: 200.0 }
  shown = Bounds {
    low: camera.point_under(Point {}, stage),
    high: camera.point_under(stage, stage),
  }

  expect shown.holds(far) and shown.holds(paper.low) and shown.holds(paper.high)
}
