import ./shapes { line_of, on_grid, through }

// Three sides of a square, each 40 steps long.
fn pieces() -> List<Piece> {
  line_of(through([(0.0, 0.0), (40.0, 0.0), (40.0, 40.0), (0.0, 40.0)])).cut_at([40, 80])
}

fn fit_of(length: F64 = 40.0, turn: F64 = 90.0, bend: F64 = 0.0, start: Point = Point {}) -> Fit {
  var walks: List<Arc> = [
    Arc { start, bearing: 90.0 - bend / 2.0, length: length / chord_share(bend), bend },
  ]
  for i in 0..2 {
    walks.push(Arc { ..walks[i], start: walks[i].end(), bearing: walks[i].bearing + turn })
  }

  measure_fit(pieces(), walks)
}

test "the same shape fits, and so does one that's a little off" {
  expect fit_of().worst_miss < 0.001
  expect fit_of(length: 42.0, turn: 93.0).is_close()
}

test "a circle through a square's corners doesn't fit it" {
  fit = fit_of(bend: 90.0)
  expect not fit.is_close() and fit.worst_flaw == :curves
}

test "wrong lengths, wrong turns and the wrong place don't fit" {
  expect not fit_of(length: 30.0).is_close()
  expect not fit_of(turn: 70.0).is_close()
  fit = fit_of(start: Point { x: 10.0, y: 0.0 })
  expect not fit.is_close() and fit.worst_flaw == :drift
}

test "a piece with a corner in it isn't a curve" {
  line = line_of(through([(0.0, 0.0), (30.0, 0.0), (45.0, 26.0), (30.0, 52.0), (0.0, 52.0)]))
  halves = line.cut_at([60])
  fit = measure_fit(halves, halves.map(piece => piece.arc))
  expect not fit.is_close() and fit.worst_flaw == :corners
}

// Twelve walks of stairs, of which `count` are off by `amount` in just one way. Drift is the gap
// between the two lines' ends, so it's tested by itself.
fn fit_with(flaw: Flaw, amount: F64, count: Int, choices: Int = 1) -> Fit {
  var drawn = line_of(on_grid("R40 U40 ".repeat(6))).cut_at(List.filled_by(11, i => 40 * (i + 1)))
  var walks = drawn.map(piece => piece.arc)
  for i in 0..count {
    sign = if i % 2 == 0 { 1.0 } else { -1.0 }
    match flaw {
      :lengths => walks[i].length += amount
      :turns => walks[i].bearing += sign * amount
      :curves => walks[i] = Arc.between(walks[i].start, walks[i].end(), amount)
      :corners => drawn[i].kink = amount
      :drift => walks[i].start.x += amount
      :changes | :gap | :standstill => panic("that's judged elsewhere")
    }
  }

  measure_fit(drawn, walks, choices: choices)
}

test "each limit lets in what's just under it and no more, for one walk and for all of them" {
  (flaw, count, under, over): (Flaw, Int, F64, F64) = each(
    // These are 45% and 20% of the average of the two lengths.
    (:lengths, 1, 23.0, 23.5),
    (:lengths, 12, 8.7, 9.1),
    // Walks that lean opposite ways put the turn between them off by twice as much.
    (:turns, 1, 34.5, 35.5),
    (:turns, 12, 8.4, 8.6),
    // An arc bulges by half the tangent of a quarter of its bend, which may be 18% or 9.5%.
    (:curves, 1, 78.0, 80.0),
    (:curves, 12, 42.0, 44.0),
    (:corners, 1, 39.5, 40.5),
    (:corners, 12, 24.5, 25.5),
    // The stairs are 326 steps across, and these are 20% and 10.5% of that.
    (:drift, 1, 64.0, 66.0),
    (:drift, 12, 33.5, 35.0),
  )
  expect fit_with(flaw, under, count).is_close()
  refused = fit_with(flaw, over, count)
  expect not refused.is_close() and refused.worst_flaw == flaw
}

test "with ten choices for twelve walks, the match has to be twice as close" {
  expect fit_with(:corners, 19.5, 1, choices: 10).is_close()
  expect not fit_with(:corners, 20.5, 1, choices: 10).is_close()
}
