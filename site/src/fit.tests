import ./shapes { line_of, through }

// Three sides of a square, each 40 steps long.
fn pieces() -> List<Piece> {
  line_of(through([(0.0, 0.0), (40.0, 0.0), (40.0, 40.0), (0.0, 40.0)])).cut_at([40, 80])
}

fn fit_of(length: F64 = 40.0, turn: F64 = 90.0, bend: F64 = 0.0, start: Point = Point {}) -> Fit {
  var walks: List<Arc> = [
    Arc { start, bearing: 90.0 - bend / 2.0, length: length / chord_share(bend), bend },
  ]
  for i in 0..2 {
    walks.push(Arc { ..walks[i], start: walks[i].end(), bearing: walks[i].bearing + turn })
  }

  measure_fit(pieces(), walks)
}

test "the same shape fits, and so does one that's a little off" {
  expect fit_of().worst_miss < 0.001
  expect fit_of(length: 42.0, turn: 93.0).is_close()
}

test "a circle through a square's corners doesn't fit it" {
  fit = fit_of(bend: 90.0)
  expect not fit.is_close() and fit.worst_flaw == :curves
}

test "wrong lengths, wrong turns and the wrong place don't fit" {
  expect not fit_of(length: 30.0).is_close()
  expect not fit_of(turn: 70.0).is_close()
  fit = fit_of(start: Point { x: 10.0, y: 0.0 })
  expect not fit.is_close() and fit.worst_flaw == :drift
}

test "a piece with a corner in it isn't a curve" {
  line = line_of(through([(0.0, 0.0), (30.0, 0.0), (45.0, 26.0), (30.0, 52.0), (0.0, 52.0)]))
  halves = line.cut_at([60])
  fit = measure_fit(halves, halves.map(piece => piece.arc))
  expect not fit.is_close() and fit.worst_flaw == :corners
}
