// Draws whole kinds of pattern whose walks plainly change in size, and checks that the cards say
// so.
import ./finder { find_pattern }
import ./hand { draw_by_hand }
import ./homecoming { comes_home_once }
import ./line { Line }
import ./motifs { Contrast, Figure }
import ./recipe { Card, Recipe }
import ./shapes { line_of, returns_of, tenth_of }
import ./shorthand { turn, walk }

// The cards that walk, of those that are found.
fn walks_for(line: Line) -> List<Card> {
  recipe = find_pattern(line).recipe
  expect recipe.repeats is not none
  recipe.cards.filter(card => card is not :turn(_))
}

type GrowingRounds = Int where 3 <= it <= 7

test "walks that end half as long again get cards that grow as they do, and the others don't" (
  figure: Figure,
  contrast: Contrast,
  rounds: GrowingRounds,
) {
  set_time_limit(120s)
  gain = F64(figure.shortest * (contrast - 100)) / F64(100 * (rounds - 1))
  line = figure.line(rounds, round => F64(figure.shortest) + gain * F64(round))

  // A few end up back where they began, and then they mustn't grow.
  if comes_home_once(line) {
    (points, tenth) = (line.points, tenth_of(line.points))
    expect points[points.size * 3 / 4 - 1..].any(it => it.distance_to(points[0]) <= tenth + 1.0)
    expect returns_of(points[..points.size * 3 / 4], tenth) <= 1
    expect not find_pattern(line).recipe.grows()
    return
  }

  walks = walks_for(line)
  beats = figure.motif.beats()
  if figure.motif.is_curved() {
    expect walks.all(card => card.grows() == (card is :curve(_, _)))
  } else {
    expect walks.size == beats.size
    expect walks.count(card => card.grows()) == beats.count(beat => beat.length > 0.0)
  }

  expect walks.any(card => card.grows())
  for card in walks {
    growth = card.stride()?.growth else continue
    expect (growth.way == :shorter) == figure.is_reversed

    // A smooth spiral has no corners to cut at, so its cards may begin partway through a curve.
    if figure.motif is :spiral | :coil { continue }
    if F64(card.angle()?.degrees else 0) == beats[0].bend.abs() {
      expect (F64(growth.steps) - gain).abs() <= 1.0 + 0.1 * gain
    }
  }
}

type Pairs = Int where 2 <= it <= 3

test "long and short walks that take turns get cards of two sizes" (
  figure: Figure,
  contrast: Contrast,
  pairs: Pairs,
  long_first: Bool,
) {
  set_time_limit(120s)
  (short, long) = (F64(figure.shortest), F64(figure.shortest * contrast) / 100.0)
  walks = walks_for(figure.line(2 * pairs, round => if (round % 2 == 0) == long_first {
    long
  } else {
    short
  }))

  expect not walks.any(card => card.grows())
  if figure.motif.is_curved() {
    curves = walks.filter(card => card is :curve(_, _)).filter_map(card => card.stride()?.steps)
    expect curves.any(a => curves.any(b => 4 * a >= 5 * b))
    return
  }

  // Either may be rounded together with a steady walk that's nearly its size.
  expect walks.size == 2 * figure.motif.beats().size
  for length in [short, long] {
    expect walks.any(card => (F64(card.stride()?.steps else 0) / length - 1.0).abs() <= 0.17)
  }
}

test "stairs, stars and squares that are only uneven stay steady" {
  (cards, repeats): (List<Card>, Int) = each(
    ([walk(30), turn(-90), walk(30), turn(90)], 3),
    ([walk(30), turn(-90), walk(20), turn(90)], 6),
    ([walk(100), turn(144)], 5),
    ([walk(80), turn(90)], 4),
    ([walk(60), turn(-90)], 8),
  )
  stroke = draw_by_hand(Recipe { facing: 10, cards, repeats }, 1.0, each(0..20))
  found = find_pattern(line_of(stroke)).recipe.cards
  expect found.size == cards.size and not found.any(card => card.grows())
}
