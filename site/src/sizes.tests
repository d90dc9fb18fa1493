// Draws whole kinds of pattern whose walks plainly change in size, and checks that the cards say
// so.
import ./finder { find_pattern }
import ./hand { draw_by_hand }
import ./homecoming { comes_home_once }
import ./line { Line }
import ./recipe { Card, Degrees, Recipe }
import ./shapes { Side, line_of, returns_of, tenth_of, traced }
import ./shorthand { turn, walk }

type Shape =
  | square
  | oblong
  | triangle
  | star
  | stairs
  | risers
  | zigzag
  | towers
  | spiral
  | coil
  | arches
  | petals
  | waves
  | bumps

// One walk of a round. Those that don't change stay the same size throughout.
data Beat { bend: F64 = 0.0, turn: F64 = 0.0, changes: Bool = true }

fn Shape.round(self) -> List<Beat> {
  match self {
    :square => [Beat { turn: 90.0 }]
    :oblong => [Beat { turn: 90.0 }, Beat { turn: 90.0, changes: false }]
    :triangle => [Beat { turn: -120.0 }]
    :star => [Beat { turn: 144.0 }]
    :stairs => [Beat { turn: -90.0 }, Beat { turn: 90.0 }]
    :risers => [Beat { turn: -90.0, changes: false }, Beat { turn: 90.0 }]
    :zigzag => [Beat { turn: 130.0 }, Beat { turn: -130.0 }]
    :towers => [
      Beat { turn: 90.0 }, Beat { turn: 90.0, changes: false },
      Beat { turn: -90.0 }, Beat { turn: -90.0, changes: false },
    ]
    :spiral => [Beat { bend: 90.0 }]
    :coil => [Beat { bend: -180.0 }]
    :arches => [Beat { bend: 180.0, turn: 180.0 }]
    :petals => [Beat { bend: 200.0, turn: -140.0 }]
    :waves => [Beat { bend: 160.0 }, Beat { bend: -160.0 }]
    :bumps => [Beat { bend: 180.0, turn: -90.0 }, Beat { turn: -90.0, changes: false }]
  }
}

// Curves may be told in other parts than they were drawn in, and have their bends rounded.
fn Shape.is_curved(self) -> Bool { @round().any(beat => beat.bend != 0.0) }

type End = clean | hook | half_step
type Length = Int where 25 <= it <= 70

// The longest walk, as a percentage of the shortest.
type Contrast = Int where 150 <= it <= 200

data Drawing {
  shape: Shape,
  shortest: Length,
  other: Length,
  slant: Degrees,
  end: End,
  is_reversed: Bool,
}

// `length` gives that of the changing walks in each round.
fn Drawing.line(self, rounds: Int, length: fn(Int) -> F64) -> Line {
  beats = @shape.round()
  var sides = List.filled_by(rounds * beats.size + 1, i => {
    beat = beats[i % beats.size]
    Side {
      length: if beat.changes { length(i / beats.size) } else { F64(@other) },
      bend: beat.bend,
      turn: beat.turn,
    }
  })

  next = sides.pop() else panic("there's one more than is needed")
  match @end {
    :clean => {}
    :half_step => sides.push(Side { length: next.length / 2.0, bend: next.bend / 2.0 })
    :hook => {
      sides[sides.size - 1].turn = -110.0
      sides.push(Side { length: 8.0 })
    }
  }

  stroke = traced(sides, F64(@slant))
  line_of(if @is_reversed { stroke.reversed() } else { stroke })
}

// The cards that walk, of those that are found.
fn walks_for(line: Line) -> List<Card> {
  recipe = find_pattern(line).recipe
  expect recipe.repeats is not none
  recipe.cards.filter(card => card is not :turn(_))
}

type GrowingRounds = Int where 3 <= it <= 7

test "walks that end half as long again get cards that grow as they do, and the others don't" (
  drawing: Drawing,
  contrast: Contrast,
  rounds: GrowingRounds,
) {
  set_time_limit(120s)
  gain = F64(drawing.shortest * (contrast - 100)) / F64(100 * (rounds - 1))
  line = drawing.line(rounds, round => F64(drawing.shortest) + gain * F64(round))

  // A few end up back where they began, and then they mustn't grow.
  if comes_home_once(line) {
    (points, tenth) = (line.points, tenth_of(line.points))
    expect points[points.size * 3 / 4 - 1..].any(it => it.distance_to(points[0]) <= tenth + 1.0)
    expect returns_of(points[..points.size * 3 / 4], tenth) <= 1
    expect not find_pattern(line).recipe.grows()
    return
  }

  walks = walks_for(line)
  beats = drawing.shape.round()
  if drawing.shape.is_curved() {
    expect walks.all(card => card.grows() == (card is :curve(_, _)))
  } else {
    expect walks.size == beats.size
    expect walks.count(card => card.grows()) == beats.count(beat => beat.changes)
  }

  expect walks.any(card => card.grows())
  for card in walks {
    growth = card.stride()?.growth else continue
    expect (growth.way == :shorter) == drawing.is_reversed

    // A smooth spiral has no corners to cut at, so its cards may begin partway through a curve.
    if drawing.shape is :spiral | :coil { continue }
    if F64(card.angle()?.degrees else 0) == beats[0].bend.abs() {
      expect (F64(growth.steps) - gain).abs() <= 1.0 + 0.1 * gain
    }
  }
}

type Pairs = Int where 2 <= it <= 3

test "long and short walks that take turns get cards of two sizes" (
  drawing: Drawing,
  contrast: Contrast,
  pairs: Pairs,
  long_first: Bool,
) {
  set_time_limit(120s)
  (short, long) = (F64(drawing.shortest), F64(drawing.shortest * contrast) / 100.0)
  walks = walks_for(drawing.line(2 * pairs, round => if (round % 2 == 0) == long_first {
    long
  } else {
    short
  }))

  expect not walks.any(card => card.grows())
  if drawing.shape.is_curved() {
    curves = walks.filter(card => card is :curve(_, _)).filter_map(card => card.stride()?.steps)
    expect curves.any(a => curves.any(b => 4 * a >= 5 * b))
    return
  }

  // Either may be rounded together with a steady walk that's nearly its size.
  expect walks.size == 2 * drawing.shape.round().size
  for length in [short, long] {
    expect walks.any(card => (F64(card.stride()?.steps else 0) / length - 1.0).abs() <= 0.17)
  }
}

test "stairs, stars and squares that are only uneven stay steady" {
  (cards, repeats): (List<Card>, Int) = each(
    ([walk(30), turn(-90), walk(30), turn(90)], 3),
    ([walk(30), turn(-90), walk(20), turn(90)], 6),
    ([walk(100), turn(144)], 5),
    ([walk(80), turn(90)], 4),
    ([walk(60), turn(-90)], 8),
  )
  stroke = draw_by_hand(Recipe { facing: 10, cards, repeats }, 1.0, each(0..20))
  found = find_pattern(line_of(stroke)).recipe.cards
  expect found.size == cards.size and not found.any(card => card.grows())
}
