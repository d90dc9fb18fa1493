// Draws patterns that keep one size, and checks that the cards don't say that they grow or shrink.
import math { tau }
import ./findings { is_steady, recipe_for }
import ./geometry { Point }
import ./hand { draw_by_hand }
import ./motifs { Motif }
import ./recipe { Card, Degrees, Recipe }
import ./shapes { Side, plot, traced }
import ./shorthand { curve, turn, walk }

const steady_motifs: List<Motif> = [
  :stairs, :zigzag, :towers, :star, :waves, :bumps, :arches, :petals, :loops,
]

type Shape = Motif where steady_motifs.has(it)
type Length = Int where 25 <= it <= 70
type Rounds = Int where 3 <= it <= 6

// How much of a walk is left off, as a percentage.
type Share = Int where 0 <= it <= 90

fn round_of(shape: Motif, size: Length) -> List<Side> {
  other: Int = match shape {
    :towers => size
    :loops => size * 3 / 4
    else => 25
  }

  shape.sides(F64(size), F64(other))
}

// The simulated hand draws from cards.
fn cards_of(side: Side) -> List<Card> {
  (steps, bend, degrees) =
    (side.length.to_int_clamped(), side.bend.to_int_clamped(), side.turn.to_int_clamped())
  stride = if bend == 0 { walk(steps) } else { curve(steps, bend) }
  if degrees == 0 { [stride] } else { [stride, turn(degrees)] }
}

data Drawing { shape: Shape, size: Length, rounds: Rounds, slant: Degrees }

// It begins `head` of the way through its first walk, and stops `tail` short of the end of its
// last.
fn Drawing.stroke(self, head: Share, tail: Share) -> List<Point> {
  var sides = round_of(@shape, @size).repeat(@rounds)
  for (at, share) in [(0, head), (sides.size - 1, tail)] {
    sides[at].length *= 1.0 - F64(share) / 100.0
    sides[at].bend *= 1.0 - F64(share) / 100.0
  }

  traced(sides, F64(@slant))
}

fn stays_steady(stroke: [Point]) -> Bool { is_steady(recipe_for(stroke)) }

test "a steady pattern stays steady, whole or begun and ended partway through a walk" (
  drawing: Drawing,
  head: Share,
  tail: Share,
) {
  set_time_limit(120s)
  expect stays_steady(drawing.stroke(head, tail))
}

test "stars, waves and petals whose unfinished walks once passed for growth" {
  (drawing, head, tail): (Drawing, Share, Share) = each(
    (Drawing { shape: :star, size: 50, rounds: 5, slant: 229 }, 52, 45),
    (Drawing { shape: :waves, size: 60, rounds: 3, slant: 33 }, 85, 26),
    (Drawing { shape: :petals, size: 44, rounds: 3, slant: 50 }, 0, 55),
    (Drawing { shape: :petals, size: 25, rounds: 3, slant: 54 }, 80, 0),
  )
  expect stays_steady(drawing.stroke(head, tail))
}

test "small arches and petals whose uneven cuts once passed for growth" {
  (drawing, head, tail): (Drawing, Share, Share) = each(
    (Drawing { shape: :arches, size: 25, rounds: 4, slant: 0 }, 44, 43),
    (Drawing { shape: :petals, size: 53, rounds: 3, slant: 0 }, 68, 46),
  )
  expect stays_steady(drawing.stroke(head, tail))
}

// These are the hardest, since they're cut into the shortest parts and have the fewest to compare.
test "every three small curves stay steady, wherever they begin and end" {
  set_time_limit(120s)
  drawing = Drawing { shape: each(:arches, :petals), size: each(25..=30), rounds: 3, slant: 0 }
  for head in 0..=90 by 5 {
    for tail in 0..=90 by 5 { expect stays_steady(drawing.stroke(head, tail)) }
  }
}

type Spacing = Int where 40 <= it <= 80
type Height = Int where 10 <= it <= 30
type Hundredths = Int where 200 <= it <= 500

// Waves or loops that flow like handwriting, and aren't made of arcs.
fn flowing(
  apart: Spacing,
  height: Height,
  from: Degrees,
  rounds: Hundredths,
  loops: Bool,
) -> List<Point> {
  swing = if loops { 0.4 * F64(apart) } else { 0.0 }
  plot(F64(rounds) / 100.0, t => {
    angle = t + F64(from).to_radians()
    (F64(apart) * t / tau + swing * angle.sin(), F64(height) * angle.cos())
  })
}

test "flowing waves and loops stay steady, wherever they begin and end" (
  apart: Spacing,
  height: Height,
  from: Degrees,
  rounds: Hundredths,
  loops: Bool,
) {
  set_time_limit(120s)
  expect stays_steady(flowing(apart, height, from, rounds, loops))
}

test "a wave and some loops whose uneven cuts once passed for growth" {
  expect stays_steady(flowing(76, 10, 300, 459, false))
  expect stays_steady(flowing(68, 20, 116, 348, true))
}

test "a steady pattern that's drawn by hand is seldom read as growing" {
  set_time_limit(120s)
  recipe = Recipe {
    facing: 10,
    cards: round_of(each(steady_motifs), 40).flat_map(cards_of),
    repeats: 4,
  }

  strokes = List.filled_by(40, seed => draw_by_hand(recipe, 1.0, seed))
  expect strokes.count(stroke => not stays_steady(stroke)) <= 1
}

test "stairs, stars and squares that are only uneven stay steady" {
  (cards, repeats): (List<Card>, Int) = each(
    ([walk(30), turn(-90), walk(30), turn(90)], 3),
    ([walk(30), turn(-90), walk(20), turn(90)], 6),
    ([walk(100), turn(144)], 5),
    ([walk(80), turn(90)], 4),
    ([walk(60), turn(-90)], 8),
  )
  stroke = draw_by_hand(Recipe { facing: 10, cards, repeats }, 1.0, each(0..20))
  found = recipe_for(stroke).cards
  expect found.size == cards.size and not found.any(card => card.grows())
}
