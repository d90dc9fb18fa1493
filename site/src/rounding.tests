import ./cuts { sharp_corners }
import ./shapes { circle, line_of, through }
import ./shorthand { curve, turn, walk }

fn pieces_through(corners: [(F64, F64)]) -> List<Piece> {
  line = line_of(through(corners))
  line.cut_at(sharp_corners(line))
}

const steady = Hunch { period: 2, grows: false, rounding: :bold }

test "bold rounding squares up crooked stairs, and careful rounding keeps them crooked" {
  pieces = pieces_through([(0.0, 0.0), (32.0, 0.0), (34.0, -28.0), (66.0, -28.0), (68.0, -56.0)])
  expect cards_for(pieces, steady) == [walk(30), turn(-90), walk(30), turn(90)]
  expect cards_for(pieces, Hunch { ..steady, rounding: :careful })
    == [walk(32), turn(-86), walk(28), turn(86)]
}

test "only the walk that grows is given growth" {
  pieces = pieces_through([
    (0.0, 0.0), (20.0, 0.0), (20.0, 10.0), (41.0, 10.0), (41.0, 35.0), (60.0, 35.0), (60.0, 75.0),
  ])
  expect cards_for(pieces, Hunch { ..steady, grows: true })
    == [walk(20), turn(90), walk(10, growth: 15), turn(-90)]
}

test "a smooth curve needs no Turn card" {
  pieces = line_of(circle()).cut_at([78, 157, 235])
  expect cards_for(pieces, Hunch { ..steady, period: 1 }) == [curve(79, 90)]
}

test "there are no cards for a walk that's longer than a card allows" {
  pieces = pieces_through([(0.0, 0.0), (400.0, 0.0), (400.0, 400.0), (0.0, 400.0)])
  expect cards_for(pieces, Hunch { ..steady, period: 1 }) is none
}
