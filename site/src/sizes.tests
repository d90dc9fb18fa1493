// Draws whole kinds of pattern whose walks plainly change in size, and checks that the cards say
// so.
import ./finder { find_pattern }
import ./recipe { Degrees, Stride }
import ./shapes { Side, line_of, traced }

type Shape =
  | square
  | oblong
  | triangle
  | star
  | stairs
  | risers
  | zigzag
  | towers
  | spiral
  | coil
  | arches
  | petals
  | waves
  | bumps

// One walk of a round. Those that don't change stay the same size throughout.
data Beat { bend: F64 = 0.0, turn: F64 = 0.0, changes: Bool = true }

fn Shape.round(self) -> List<Beat> {
  match self {
    :square => [Beat { turn: 90.0 }]
    :oblong => [Beat { turn: 90.0 }, Beat { turn: 90.0, changes: false }]
    :triangle => [Beat { turn: -120.0 }]
    :star => [Beat { turn: 144.0 }]
    :stairs => [Beat { turn: -90.0 }, Beat { turn: 90.0 }]
    :risers => [Beat { turn: -90.0, changes: false }, Beat { turn: 90.0 }]
    :zigzag => [Beat { turn: 130.0 }, Beat { turn: -130.0 }]
    :towers => [
      Beat { turn: 90.0 }, Beat { turn: 90.0, changes: false },
      Beat { turn: -90.0 }, Beat { turn: -90.0, changes: false },
    ]
    :spiral => [Beat { bend: 90.0 }]
    :coil => [Beat { bend: -180.0 }]
    :arches => [Beat { bend: 180.0, turn: 180.0 }]
    :petals => [Beat { bend: 200.0, turn: -140.0 }]
    :waves => [Beat { bend: 160.0 }, Beat { bend: -160.0 }]
    :bumps => [Beat { bend: 180.0, turn: -90.0 }, Beat { turn: -90.0, changes: false }]
  }
}

type End = clean | hook | half_step
type Length = Int where 25 <= it <= 70

// The longest walk, as a percentage of the shortest.
type Contrast = Int where 150 <= it <= 200

data Drawing {
  shape: Shape,
  shortest: Length,
  other: Length,
  slant: Degrees,
  end: End,
  is_reversed: Bool,
}

// The walks of the cards that are found. `length` gives that of the changing walks in each round.
fn Drawing.strides(self, rounds: Int, length: fn(Int) -> F64) -> List<Stride> {
  beats = @shape.round()
  var sides = List.filled_by(rounds * beats.size + 1, i => {
    beat = beats[i % beats.size]
    Side {
      length: if beat.changes { length(i / beats.size) } else { F64(@other) },
      bend: beat.bend,
      turn: beat.turn,
    }
  })

  next = sides.pop() else panic("there's one more than is needed")
  match @end {
    :clean => {}
    :half_step => sides.push(Side { length: next.length / 2.0, bend: next.bend / 2.0 })
    :hook => {
      sides[sides.size - 1].turn = -110.0
      sides.push(Side { length: 8.0 })
    }
  }

  stroke = traced(sides, F64(@slant))
  recipe = find_pattern(line_of(if @is_reversed { stroke.reversed() } else { stroke })).recipe
  expect recipe.repeats is not none
  recipe.cards.filter_map(card => card.stride())
}

type GrowingRounds = Int where 3 <= it <= 7

test "walks that end half as long again get cards that grow as they do, and the others don't" (
  drawing: Drawing,
  contrast: Contrast,
  rounds: GrowingRounds,
) {
  set_time_limit(120s)
  gain = F64(drawing.shortest * (contrast - 100)) / F64(100 * (rounds - 1))
  strides = drawing.strides(rounds, round => F64(drawing.shortest) + gain * F64(round))
  growths = strides.filter_map(stride => stride.growth?.signed())
  expect strides.size == drawing.shape.round().size
  expect growths.size == drawing.shape.round().count(beat => beat.changes)
  for growth in growths {
    expect (growth < 0) == drawing.is_reversed

    // A smooth spiral may be told in other parts of a turn than it was drawn in.
    if drawing.shape is not :spiral | :coil {
      expect (F64(growth.abs()) - gain).abs() <= 1.0 + 0.1 * gain
    }
  }
}

type Pairs = Int where 2 <= it <= 3

test "long and short walks that take turns get cards of two sizes" (
  drawing: Drawing,
  contrast: Contrast,
  pairs: Pairs,
  long_first: Bool,
) {
  set_time_limit(120s)
  (short, long) = (F64(drawing.shortest), F64(drawing.shortest * contrast) / 100.0)
  strides =
    drawing.strides(2 * pairs, round => if (round % 2 == 0) == long_first { long } else { short })
  expect strides.size == 2 * drawing.shape.round().size
  expect strides.all(stride => stride.growth is none)

  // Either may be rounded together with a steady walk that's nearly its size.
  for length in [short, long] {
    expect strides.any(stride => (F64(stride.steps) / length - 1.0).abs() <= 0.17)
  }
}
