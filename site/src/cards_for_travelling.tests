// Draws patterns that move along by a little each time, and checks that the tortoise does too.
import math { tau }
import ./deck { deck_of }
import ./finder { Finding, find_pattern }
import ./findings { signs_of_circling }
import ./geometry { Point, paper }
import ./hand { draw_by_hand }
import ./recipe { Card, Degrees, Recipe }
import ./shapes { Side, centered, line_of, plot, slanted, through, traced }
import ./shorthand { curve, turn, walk }
import ./trail { lay_trail }

fn finding_for(stroke: [Point]) -> Finding { find_pattern(line_of(centered(stroke))) }

// The way that one round of the cards moves the tortoise.
fn move_of(recipe: Recipe) -> Point {
  legs = lay_trail(deck_of(Recipe { ..recipe, repeats: 1 }), Point {})
  legs[legs.size - 1].arc.end()
}

fn expect_to_travel(finding: Finding, shift: Point, leeway: F64) {
  expect finding.recipe.repeats is not none and not finding.recipe.grows()
  expect signs_of_circling(finding) == (false, false)
  expect move_of(finding.recipe).distance_to(shift) <= leeway
  expect lay_trail(deck_of(finding.recipe), finding.start).last() is some(leg)
    and not paper.holds(leg.arc.end())
}

test "a tight zigzag moves along, and off the paper" {
  finding = finding_for(through(List.filled_by(13, i => (7.0 * F64(i), -70.0 * F64(i % 2)))))
  expect finding.recipe.cards is [:walk(up), :turn(right), :walk(down), :turn(left)]
    and [up.steps - 70, down.steps - 70, right.signed() - 169, left.signed() + 169].all(
      miss => miss.abs() <= 2
    )
  expect_to_travel(finding, Point { x: 14.0 }, 2.0)
}

test "a spring moves along, and off the paper" {
  (from, way) = (F64(each(0, 90, 180, 270, 33)).to_radians(), each(1.0, -1.0))
  spring =
    plot(5.0, t => (10.0 * t / tau + 25.0 * (from + way * t).cos(), 25.0 * (from + way * t).sin()))
  expect_to_travel(finding_for(spring), Point { x: 10.0 }, 2.0)
}

test "a tight zigzag or a wide spiral that shrinks still gets cards that do" {
  zigzag =
    List.filled_by(12, i => Side { length: 105.0 - 7.0 * F64(i / 2), turn: [168.0, -168.0][i % 2] })
  spiral = List.filled_by(12, i => Side { length: 120.0 - 4.6 * F64(i), turn: -90.0 })
  expect finding_for(traced(each(zigzag, spiral))).recipe.cards.any(card => card.gain() < 0)
}

type Shape = zigzag | saw | spring | tall_spring | squares | triangles

// The point that's this share of the way through a round, which ends `shift` steps to the right.
fn Shape.at(self, share: F64, size: F64, shift: F64) -> Point {
  (across, up) = ((tau * share).sin() / 2.0, (tau * share).cos() / 2.0)
  corners: List<(F64, F64)> = match self {
    :spring => return Point { x: shift * share + size * across, y: size * up }
    :tall_spring => return Point { x: shift * share + 0.6 * size * across, y: size * up }
    :zigzag => [(0.0, 0.0), (shift / 2.0, size), (shift, 0.0)]
    :saw => [(0.0, 0.0), (0.0, size), (shift, 0.0)]
    :squares => [(0.0, 0.0), (0.0, size), (size, size), (size, 0.0), (shift, 0.0)]
    :triangles => [(0.0, 0.0), (size / 2.0, size), (size, 0.0), (shift, 0.0)]
  }

  points = through(corners)
  place = share * F64(points.size - 1)
  side = place.floor().to_int_clamped()
  points[side] + (points[side + 1] - points[side]) * (place - F64(side))
}

type Span = Int where 40 <= it <= 80
type Shift = Int where 5 <= it <= 20
type Rounds = Int where 3 <= it <= 8

// How far through a round the line begins, in sixtieths.
type Phase = Int where 0 <= it < 60

test "whatever is drawn three times or more and moves on, the tortoise moves on as it does" (
  shape: Shape,
  size: Span,
  shift: Shift,
  rounds: Rounds,
  slant: Degrees,
  begun_at: Phase,
  is_reversed: Bool,
) {
  set_time_limit(120s)

  // The last round has to be 20 steps from the first.
  count = max(Int(rounds), 20.ceil_div(shift) + 1)
  stroke = List.filled_by(60 * count + 1, i => {
    (round, phase) = ((begun_at + i) / 60, (begun_at + i) % 60)
    shape.at(F64(phase) / 60.0, F64(size), F64(shift)) + Point { x: F64(shift * round) }
  })

  finding = finding_for(slanted(if is_reversed { stroke.reversed() } else { stroke }, F64(slant)))
  onward = Point.toward(F64(slant) + 90.0, F64(if is_reversed { -shift } else { Int(shift) }))
  expect_to_travel(finding, onward, max(2.0, 0.2 * F64(shift)))
}

test "grass and springs that are drawn by hand aren't told that they go round and round" {
  set_time_limit(120s)
  cards: List<Card> =
    each([walk(60), turn(165), walk(60), turn(-165)], [curve(80, 180), curve(55, 180)])
  stroke = draw_by_hand(Recipe { facing: 10, cards, repeats: 6 }, 0.7, each(0..20))
  expect signs_of_circling(finding_for(stroke)) == (false, false)
}
