import ./cuts { exact_ways_to_cut, ways_to_cut }
import ./geometry { Point }
import ./shapes { Side, line_of, on_grid, traced }

// The period, and the length of each walk to the nearest five steps.
fn read(stroke: [Point]) -> (Int, List<F64>)? {
  line = line_of(stroke)
  reading =
    try best_reading((ways_to_cut(line) + exact_ways_to_cut(line)).map(cuts => line.cut_at(cuts)))
  (reading.period, reading.pieces.map(piece => (piece.arc.length / 5.0).round() * 5.0))
}

test "a round is as long as the turns make it, whatever the lengths do" {
  expect read(on_grid("U60 R90 D60 L90")) == (1, [60.0, 90.0, 60.0, 90.0])
  expect read(on_grid("R30 U30 R40 U40 R50")) == (2, [30.0, 30.0, 40.0, 40.0, 50.0])
}

test "a hook is left out, but a short walk that turns the right way is kept" {
  expect read(on_grid("R10 U40 R50 D60 L70")) == (1, [40.0, 50.0, 60.0, 70.0])
  expect read(on_grid("L15 U40 R50 D60 L70")) == (1, [15.0, 40.0, 50.0, 60.0, 70.0])
}

test "a smooth oval is read as its own four curves, at any slant" {
  oval = [60.0, 40.0, 60.0, 40.0].map(length => Side { length, bend: 90.0 })
  expect read(traced(oval, F64(each(0..10) * 37))) == (1, [60.0, 40.0, 60.0, 40.0])
}

test "a wave's long and short curves keep their sizes" {
  wave = [Side { length: 90.0, bend: 160.0 }, Side { length: 60.0, bend: -160.0 }].repeat(2)
  expect read(traced(wave)) == (2, [90.0, 60.0, 90.0, 60.0])
}

expect read(on_grid("R50 U50")) is none
