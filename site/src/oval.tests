import ./ring { ring_lap }
import ./shapes { Side, line_of, on_grid, oval, traced }

fn quarters_of(stroke: [Point]) -> List<Piece>? {
  line = line_of(stroke)
  oval_quarters(line, ring_lap(line) else panic("it's no ring"))
}

test "an oval has the same two sides and two ends, wherever it begins and ends" {
  from = 20.0 * F64(each(0..9))
  quarters = quarters_of(oval(160.0, 80.0, from, from + each(350.0, 360.0, 395.0))) else []
  lengths = quarters.map(piece => piece.length())
  expect lengths.size == 4

  // Its lap is 388 steps, and it runs at 45 degrees about 20 steps from each tip.
  is_side_first = lengths[0] > lengths[1]
  for i, length in lengths {
    expect (length - if (i % 2 == 0) == is_side_first { 153.0 } else { 41.0 }).abs() <= 3.0
  }
}

test "the first curve begins at the cut that's nearest to where the child began" {
  // The cut is at 63 degrees, which is 72 steps to the right of the middle and 18 above it.
  quarters = quarters_of(oval(160.0, 80.0, each(50.0, 75.0), 425.0)) else []
  expect quarters[0].start().distance_to(Point { x: 191.6, y: 72.1 }) <= 1.5
}

test "a circle, an oblong, a leaf and a sliver aren't ovals" {
  leaf = [Side { length: 120.0, bend: 120.0, turn: 60.0 }].repeat(2)
  stroke = each(
    oval(100.0, 100.0, 0.0, 360.0),
    on_grid("U60 R90 D60 L90"),
    traced(leaf),
    oval(100.0, 4.0, 90.0, 450.0),
  )
  expect quarters_of(stroke) is none
}
