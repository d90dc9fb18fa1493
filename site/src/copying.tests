import ./deck { deck_of }
import ./shapes { line_of, loops, spiral, through }
import ./shorthand { turn, walk }
import ./trail { lay_trail }

// How far the copy strays from the line, or the line from the copy, whichever is more.
fn widest_gap(line: Line) -> F64 {
  walked = lay_trail(deck_of(copy_line(line)), line.at(0)).flat_map(leg => {
    List.filled_by(
      2 * leg.move.steps + 1,
      i => leg.arc.at(F64(i) / F64(max(2 * leg.move.steps, 1))),
    )
  })

  max(farthest(walked, line.points), farthest(line.points, walked))
}

fn farthest(points: [Point], others: [Point]) -> F64 {
  points.map(point => others.map(other => point.distance_to(other)).min() else 999.0).max()
    else 999.0
}

test "straight lines are copied with a card for each walk and each turn" {
  line = line_of(through([(10.0, 10.0), (10.0, 60.0), (40.0, 60.0), (40.0, 72.0)]))
  cards = [walk(50), turn(-90), walk(30), turn(90), walk(12)]
  expect copy_line(line) == Recipe { facing: 180, cards }
}

test "a line that's too long for one card takes two" {
  line = line_of(through([(0.0, 0.0), (0.0, -450.0)]))
  expect copy_line(line) == Recipe { facing: 0, cards: [walk(300), walk(150)] }
}

test "curves are copied closely, in a few cards" {
  line = line_of(each(spiral(), loops()))
  expect widest_gap(line) <= 2.6
  expect copy_line(line).card_count() < 30
}

test "any scribble is copied to within three steps" (corners: [(u8, u8)]) {
  stroke = through(corners[..min(corners.size, 12)].map(((x, y)) => (F64(x) / 4.0, F64(y) / 4.0)))
  line = Line.from_stroke(stroke) else return
  expect widest_gap(line) < 3.0
}
