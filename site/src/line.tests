import ./shapes { circle, line_of, through }

test "a tap, a slip and a shake on the spot aren't lines" {
  expect Line.from_stroke([]) is none
  expect Line.from_stroke(through([(5.0, 5.0), (12.0, 5.0)])) is none
  expect Line.from_stroke(through(List.filled_by(99, i => (F64(i % 2) * 0.9, 0.0)))) is none
}

test "the points are a step apart, whether the hand was fast or slow" {
  line = line_of(through([(0.0, 0.0), (0.2, 0.0), (0.4, 0.0), (30.0, 0.0), (30.0, 10.0)]))
  expect line.length() == 40
  expect line.at(30) == Point { x: 30.0, y: 0.0 } and line.at(99) == Point { x: 30.0, y: 10.0 }
}

test "a piece measures its length and its bend" {
  quarter = line_of(circle()).piece(0, 78)
  expect quarter.arc.length.round() == 78.0 and quarter.arc.bend.round() == 89.0
  expect line_of(circle().reversed()).piece(0, 210).arc.bend.round() == -241.0
}
