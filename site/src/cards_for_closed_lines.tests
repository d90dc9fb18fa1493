// Draws lines that come back to their own beginning, and checks that the tortoise does too.
import random
import ./deck { deck_of }
import ./finder { Finding, find_pattern }
import ./findings { signs_of_circling, walks_in }
import ./geometry { Point }
import ./recipe { Degrees, Recipe, Repeats }
import ./ring { ring_lap }
import ./shapes { Side, centered, length_of, line_of, plot, slanted, tenth_of, through, traced }
import ./shorthand { turn, walk }
import ./trail { Leg, lay_trail }

// Each corner is so many steps to the right of the first, and so many above it.
fn lap_through(corners: [(F64, F64)]) -> List<Point> {
  centered(through((corners + [corners[0]]).map(((x, y)) => (x, -y))))
}

fn finding_for_laps(lap: [Point], laps: Int) -> Finding { find_pattern(line_of(lap.repeat(laps))) }

// The rounds in which the tortoise goes once round a ring, or else walks about as far as one lap of
// the child's.
fn first_lap(finding: Finding, lap: [Point]) -> List<Leg> {
  rounds = if ring_lap(line_of(lap)) is not none {
    360.0 / F64(finding.recipe.total_turn().abs())
  } else {
    length_of(lap) / F64(walks_in(finding.recipe).sum())
  }

  repeats =
    Repeats.of(rounds.round().to_int_clamped()) else panic("a round is far longer than a lap")
  lay_trail(deck_of(Recipe { ..finding.recipe, repeats }), finding.start)
}

fn expect_to_close(finding: Finding, lap: [Point]) {
  expect finding.recipe.repeats is not none and not finding.recipe.grows()
  legs = first_lap(finding, lap)
  expect legs[legs.size - 1].arc.end().distance_to(finding.start) <= 1.0
  expect legs.sum(leg => leg.move.degrees) % 360 == 0
  expect signs_of_circling(finding) == (true, true)
}

// The farthest that the tortoise's first lap gets from the child's.
fn stray(finding: Finding, lap: [Point]) -> F64 {
  drawn = line_of(lap).points
  var farthest = 0.0
  for leg in first_lap(finding, lap) {
    for tenth in 0..=10 {
      spot = leg.arc.at(F64(tenth) / 10.0)
      farthest = max(farthest, drawn.map(point => point.distance_to(spot)).min() else 0.0)
    }
  }

  farthest
}

fn are_about(found: [Int], wanted: [Int]) -> Bool {
  found.size == wanted.size
    and List.filled_by(found.size, i => (found[i] - wanted[i]).abs()).all(miss => miss <= 2)
}

const house = [(0.0, 0.0), (0.0, 60.0), (40.0, 100.0), (80.0, 60.0), (80.0, 0.0)]

test "a triangle that's drawn twice or three times keeps its three sides, and closes" {
  (height, laps, walks) =
    each((60.0, 2, [60, 100, 80]), (60.0, 3, [60, 100, 80]), (80.0, 2, [80, 113, 80]))
  lap = lap_through([(0.0, 0.0), (0.0, height), (80.0, 0.0)])
  finding = finding_for_laps(lap, laps)
  expect finding.recipe.card_count() == 8 and are_about(walks_in(finding.recipe), walks)
  expect_to_close(finding, lap)
}

test "a house that's drawn twice or three times, from any corner, is still a house" {
  first = each(0..5)
  lap = lap_through(house[first..] + house[..first])
  finding = finding_for_laps(lap, each(2, 3))
  expect_to_close(finding, lap)
  expect stray(finding, lap) <= 10.0
}

test "a house that's drawn once closes in one lap, or is copied" {
  lap = lap_through(house)
  finding = finding_for_laps(lap, 1)
  if finding.recipe.repeats is none {
    expect are_about(walks_in(finding.recipe), [60, 57, 57, 60, 80])
  } else {
    expect_to_close(finding, lap)
  }
}

test "a bow tie that's drawn twice closes" {
  lap = lap_through([(0.0, 0.0), (0.0, 60.0), (120.0, 0.0), (120.0, 60.0)])
  finding = finding_for_laps(lap, 2)
  expect finding.recipe.card_count() == 10
  expect_to_close(finding, lap)
}

test "a shape that's begun partway along a side is finished off, and has its own sides" {
  triangle = lap_through([(0.0, 30.0), (0.0, 60.0), (80.0, 0.0), (0.0, 0.0)])
  expect are_about(walks_in(finding_for_laps(triangle, 2).recipe), [60, 100, 80])
  oblong = lap_through([(50.0, 0.0), (100.0, 0.0), (100.0, 40.0), (0.0, 40.0), (0.0, 0.0)])
  expect walks_in(finding_for_laps(oblong, 1).recipe) == [100, 40]
}

test "seven equal sides get the nearest whole degree" {
  finding =
    finding_for_laps(centered(traced([Side { length: 61.0, turn: 360.0 / 7.0 }].repeat(7))), 1)
  expect finding.recipe.cards == [walk(61), turn(51)] and signs_of_circling(finding) == (true, true)
}

test "three trips there and back are a walk and a half turn" {
  lap = lap_through([(0.0, 0.0), (100.0, 0.0)])
  finding = finding_for_laps(lap, 3)
  expect finding.recipe.cards is [:walk(_), :turn(angle)] and angle.degrees == 180
  expect_to_close(finding, lap)
}

type Shape =
  | wedge
  | scalene
  | oblong
  | kite
  | trapezium
  | house
  | hexagon
  | bow_tie
  | boot
  | arrow
  | dome
  | oval
  | eight

// One lap, in a box that's 1 across.
fn Shape.outline(self) -> List<Point> {
  corners: List<(F64, F64)> = match self {
    :wedge => [(0.0, 0.0), (0.0, 1.0), (1.0, 0.0)]
    :scalene => [(0.0, 0.0), (0.3, 1.0), (1.0, 0.2)]
    :oblong => [(0.0, 0.0), (0.0, 1.0), (1.0, 1.0), (1.0, 0.0)]
    :kite => [(0.5, 0.0), (0.0, 0.7), (0.5, 1.0), (1.0, 0.7)]
    :trapezium => [(0.0, 0.0), (0.25, 1.0), (0.75, 1.0), (1.0, 0.0)]
    :house => [(0.0, 0.0), (0.0, 0.55), (0.5, 1.0), (1.0, 0.55), (1.0, 0.0)]
    :hexagon => [(0.0, 0.5), (0.3, 1.0), (0.7, 1.0), (1.0, 0.5), (0.7, 0.0), (0.3, 0.0)]
    :bow_tie => [(0.0, 0.0), (0.0, 1.0), (1.0, 0.0), (1.0, 1.0)]
    :boot => [(0.0, 0.0), (0.0, 1.0), (0.4, 1.0), (0.4, 0.4), (1.0, 0.4), (1.0, 0.0)]
    :arrow => [(0.0, 0.0), (0.5, 1.0), (1.0, 0.0), (0.5, 0.35)]
    :dome => return plot(0.5, t => (t.cos() / 2.0, t.sin() * 0.6)) + [Point { x: 0.5 }]
    :oval => return plot(1.0, t => (t.cos() / 2.0, t.sin() / 2.0))
    :eight => return plot(1.0, t => (t.sin() / 2.0, (2.0 * t).sin() / 3.0))
  }

  through(corners + [corners[0]])
}

type Span = Int where 60 <= it <= 120
type Share = Int where 0 <= it < 100
type Laps = Int where 2 <= it <= 4

// It's begun this share of the way round.
data Drawing {
  shape: Shape,
  width: Span,
  height: Span,
  slant: Degrees,
  begun_at: Share,
  is_reversed: Bool,
}

fn Drawing.lap(self) -> List<Point> {
  corners =
    @shape.outline().map(point => Point { x: point.x * F64(@width), y: point.y * F64(@height) })
  points = List
    .filled_by(corners.size - 1, i => {
      count = corners[i].distance_to(corners[i + 1]).ceil()
      List.filled_by(count.to_int_clamped(), step => {
        corners[i] + (corners[i + 1] - corners[i]) * (F64(step) / count)
      })
    })
    .flat_map(side => side)

  first = points.size * @begun_at / 100
  lap = centered(slanted(points[first..] + points[..=first], F64(@slant)))
  if @is_reversed { lap.reversed() } else { lap }
}

test "any outline that's drawn twice or more gets cards that close, and keep to it" (
  drawing: Drawing,
  laps: Laps,
  run_on: Share,
) {
  set_time_limit(120s)
  lap = drawing.lap()
  finding = find_pattern(line_of(lap.repeat(laps) + lap[..lap.size * run_on / 100]))
  expect_to_close(finding, lap)
  expect stray(finding, lap) <= tenth_of(lap)
}

test "any ring gets cards that close in one lap, or is copied" (drawing: Drawing) {
  set_time_limit(120s)
  if drawing.shape is :bow_tie | :boot | :arrow | :eight { return }
  finding = finding_for_laps(drawing.lap(), 1)
  if finding.winner is not none { expect_to_close(finding, drawing.lap()) }
}

test "later laps may wander by nearly a tenth, and the cards still close or are a copy" (
  drawing: Drawing,
  laps: Laps,
  seed: u8,
) {
  set_time_limit(120s)
  lap = drawing.lap()
  var dice = random.new(seed)
  var stroke = copy lap, offset = Point {}
  for _ in 1..laps {
    // The pencil slips to a new place in the first quarter of each lap.
    next = Point.toward(360.0 * dice.float(), 0.95 * tenth_of(lap) * dice.float())
    for i, point in lap {
      stroke.push(point + offset + (next - offset) * min(4.0 * F64(i) / F64(lap.size), 1.0))
    }

    offset = next
  }

  finding = find_pattern(line_of(stroke))
  if finding.winner is none { return }
  expect_to_close(finding, lap)
  expect stray(finding, lap) <= tenth_of(stroke)
}
