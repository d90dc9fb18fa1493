// Draws rounds that have walks of two or more sizes, and checks that the cards keep them apart.
import math { tau }
import ./finder { find_pattern }
import ./findings { repeated_walks, walks_in }
import ./geometry { Point }
import ./hand { draw_by_hand }
import ./motifs { Contrast, End, Figure, Motif }
import ./recipe { Recipe }
import ./shapes { Manner, Side, arches, line_of, on_grid, plot, sampled, teeth, through, traced }
import ./shorthand { curve, turn }
import ./trail { way_moved }

type Pairs = Int where 2 <= it <= 3

test "long and short walks that take turns get cards of two sizes" (
  figure: Figure,
  contrast: Contrast,
  pairs: Pairs,
  long_first: Bool,
) {
  set_time_limit(120s)
  (short, long) = (F64(figure.shortest), F64(figure.shortest * contrast) / 100.0)
  walks = repeated_walks(figure.line(2 * pairs, round => if (round % 2 == 0) == long_first {
    long
  } else {
    short
  }))

  expect not walks.any(card => card.grows())
  if figure.motif.is_curved() {
    curves = walks.filter(card => card is :curve(_, _)).filter_map(card => card.stride()?.steps)
    expect curves.any(a => curves.any(b => 4 * a >= 5 * b))
    return
  }

  // Either may be rounded together with a steady walk that's nearly its size.
  expect walks.size == 2 * figure.motif.beats().size
  for length in [short, long] {
    expect walks.any(card => (F64(card.stride()?.steps else 0) / length - 1.0).abs() <= 0.17)
  }
}

// The cards are a Walk and a Turn for each of `walks`, to within two steps, and go on in a row.
// `shift` is the way that a round of the stroke moves.
fn expect_row(stroke: [Point], manner: Manner, walks: [Int], shift: Point) {
  recipe = find_pattern(manner.line_of(stroke, keeps_corners: true)).recipe
  expect recipe.repeats is not none and not recipe.grows()
  found = if manner.is_reversed { walks_in(recipe).reversed() } else { walks_in(recipe) }
  expect recipe.cards.size == 2 * walks.size and found.size == walks.size
  for i, steps in walks { expect (found[i] - steps).abs() <= 2 }

  // A Start card may be tidied by six degrees.
  moved = way_moved(recipe, 1)
  onward = Point {}.bearing_to(shift) + F64(manner.slant + 180 * Int(manner.is_reversed))
  expect recipe.total_turn() % 360 == 0
    and moved.along(onward + 90.0).abs() <= 0.15 * moved.along(onward)
  expect (moved.along(onward) - shift.distance_to(Point {})).abs() <= 2.0
}

test "small, small and big arches, drawn twice, get a Repeat of those three" (manner: Manner) {
  set_time_limit(120s)
  for (widths, walks) in [
    ([25.0, 25.0, 50.0], [39, 39, 79]),
    ([15.0, 15.0, 30.0], [24, 24, 47]),
    ([20.0, 40.0, 40.0], [31, 63, 63]),
  ] {
    expect_row(arches(widths.repeat(2)), manner, walks, Point { x: widths.sum() })
  }
}

test "they don't grow if a fast hand cuts their corners, and the last is read as unfinished" {
  line = line_of(sampled(arches([15.0, 15.0, 30.0].repeat(2)), each(2.0, 2.05, 2.1)).reversed())
  recipe = find_pattern(line).recipe
  expect not recipe.grows() and walks_in(recipe).size == 3
}

type Times = Int where 2 <= it <= 3

test "small, medium and big teeth and arches keep their sizes, and go on in a row" (
  manner: Manner,
  times: Times,
) {
  set_time_limit(120s)
  row = Point { x: 72.0 }
  expect_row(teeth([30.0, 45.0, 60.0].repeat(times)), manner, [32, 32, 47, 47, 61, 61], row)
  expect_row(arches([16.0, 24.0, 32.0].repeat(times)), manner, [25, 38, 50], row)
}

test "so do short, long and long stairs" (manner: Manner) {
  set_time_limit(120s)
  stairs = on_grid("R12 U12 R20 U20 R20 U20 ".repeat(3))
  expect_row(stairs, manner, [12, 12, 20, 20, 20, 20], Point { x: 52.0, y: -52.0 })
}

test "a row of houses, whose walls aren't half as long again as their roofs, is still arches" (
  manner: Manner,
) {
  set_time_limit(120s)
  house = [(0.0, -30.0), (15.0, -45.0), (30.0, -30.0), (30.0, 0.0), (45.0, 0.0)]
  corners = [0.0, 45.0, 90.0, 135.0].flat_map(left => house.map(((x, y)) => (left + x, y)))
  line = manner.line_of(through([(0.0, 0.0)] + corners), keeps_corners: true)
  expect walks_in(find_pattern(line).recipe).size == 3
}

test "but a blunt corner doesn't hide a walk that is" (manner: Manner, smallest: Length) {
  set_time_limit(120s)
  size = F64(smallest)
  round = [(1.0, 45.0), (1.0, -45.0), (1.6, 45.0), (1.0, -45.0)].map(((times, turn)) => {
    Side { length: times * size, turn }
  })

  recipe = find_pattern(manner.line_of(traced(round.repeat(2)), keeps_corners: true)).recipe
  expect recipe.repeats is none or walks_in(recipe).size > 2
}

const mixed_motifs: List<Motif> = [
  :arches, :scallops, :petals, :waves, :bumps, :stairs, :risers, :zigzag, :towers, :star,
]

type Shape = Motif where mixed_motifs.has(it)
type Length = Int where 20 <= it <= 45

// The largest size, as a percentage of the smallest.
type WideContrast = Int where 150 <= it <= 250

// How far a size is from the smallest to the largest, in quarters.
type Between = Int where 0 <= it <= 4

type Position = Int where 0 <= it < 4
type Rounds = Int where 2 <= it <= 4

// A round has the smallest size, the largest and one or two more, and begins with any of them.
data Drawing {
  shape: Shape,
  smallest: Length,
  contrast: WideContrast,
  third: Between,
  fourth: Between?,
  first: Position,
  rounds: Rounds,
  end: End,
  manner: Manner,
}

fn Drawing.round(self) -> List<Side> {
  quarters = [some(0), @third, 4, @fourth].filter_map(quarter => quarter)
  List.filled_by(quarters.size, i => quarters[(@first + i) % quarters.size]).flat_map(quarter => {
    length = F64(@smallest) * (1.0 + F64(quarter * (@contrast - 100)) / 400.0)
    @shape.sides(length, if @shape == :risers { 30.0 } else { 20.0 })
  })
}

fn Drawing.recipe(self) -> Recipe {
  sides = @end.after(@round().repeat(@rounds), @round()[0])
  find_pattern(@manner.line_of(traced(sides))).recipe
}

test "no round of several sizes grows or shrinks, if it's drawn twice or more" (drawing: Drawing) {
  set_time_limit(120s)
  expect not drawing.recipe().grows()
}

// Whether the cards' walks can be laid along the round, beginning with one of them, so that any
// side that's half as long again as another gets a walk that's plainly longer.
fn keeps_sizes_apart(walks: [Int], round: [Side]) -> Bool {
  sides = round.repeat(walks.size)
  List.filled_by(round.size, first => first).any(first => {
    laid = List.filled_by(sides.size, i => (sides[i].length, walks[(first + i) % walks.size]))
    laid.all(
      ((long, its)) => laid.all(((short, other)) => long < 1.5 * short or 4 * its >= 5 * other)
    )
  })
}

test "no two walks of a round get one size, if one is half as long again" (drawing: Drawing) {
  set_time_limit(120s)
  (recipe, round) = (drawing.recipe(), drawing.round())
  if recipe.repeats is none {
    // Cards can't say a round of over eight walks, and a ring of petals or a star may not close.
    expect round.size > 8 or drawing.shape is :petals | :star
    return
  }

  walks = if drawing.manner.is_reversed { walks_in(recipe).reversed() } else { walks_in(recipe) }
  expect keeps_sizes_apart(walks, round)
}

// Each loop flows into the next like handwriting, so there are no corners to cut at.
fn loops_of(sizes: [F64]) -> List<Point> {
  var points: List<Point> = [Point {}]
  for size in sizes {
    from = points[points.size - 1]
    points += plot(1.0, t => (1.6 * t / tau + 0.75 * t.sin(), t.cos() - 1.0))
      .map(point => { from + point * size })
  }

  points
}

test "flowing loops keep their sizes too, but loops of one size are still two curves" (
  manner: Manner,
  times: Times,
) {
  set_time_limit(120s)
  for sizes in [[12.0, 12.0, 18.0], [12.0, 18.0, 24.0]] {
    recipe = find_pattern(manner.line_of(loops_of(sizes.repeat(times)))).recipe
    expect recipe.repeats is not none and not recipe.grows()

    // It takes three rounds to travel, so a row of two may bend a little.
    expect (recipe.total_turn().abs() - 3 * 360).abs() <= (if times == 2 { 15 } else { 0 })
  }

  expect find_pattern(manner.line_of(loops_of([15.0].repeat(3 * times)))).recipe.cards.size == 2
}

// README.md gives these odds.
test "a round of several sizes that's drawn twice by hand seldom grows" {
  set_time_limit(120s)
  lengths = each([31, 31, 63], [39, 39, 79], [31, 63, 63], [25, 38, 50])
  (roughness, most) = each((1.0, 2), (2.0, 17))
  cards = lengths.flat_map(steps => [curve(steps, 180), turn(180)])
  recipe = Recipe { facing: 0, cards, repeats: 2 }
  strokes = List.filled_by(50, seed => draw_by_hand(recipe, roughness, seed))
  expect strokes.count(stroke => find_pattern(line_of(stroke)).recipe.grows()) <= most
}
