// Draws patterns whose walks plainly grow or shrink, and checks that the cards say so.
import ./finder { find_pattern }
import ./findings { repeated_walks }
import ./homecoming { comes_home_once }
import ./motifs { Contrast, Figure }
import ./shapes { returns_of, tenth_of }

type GrowingRounds = Int where 3 <= it <= 7

test "walks that end half as long again get cards that grow as they do, and the others don't" (
  figure: Figure,
  contrast: Contrast,
  rounds: GrowingRounds,
) {
  set_time_limit(120s)
  gain = F64(figure.shortest * (contrast - 100)) / F64(100 * (rounds - 1))
  line = figure.line(rounds, round => F64(figure.shortest) + gain * F64(round))

  // A few end up back where they began, and then they mustn't grow.
  if comes_home_once(line) {
    (points, tenth) = (line.points, tenth_of(line.points))
    expect points[points.size * 3 / 4 - 1..].any(it => it.distance_to(points[0]) <= tenth + 1.0)
    expect returns_of(points[..points.size * 3 / 4], tenth) <= 1
    expect not find_pattern(line).recipe.grows()
    return
  }

  walks = repeated_walks(line)
  beats = figure.motif.beats()
  if figure.motif.is_curved() {
    expect walks.all(card => card.grows() == (card is :curve(_, _)))
  } else {
    expect walks.size == beats.size
    expect walks.count(card => card.grows()) == beats.count(beat => beat.length > 0.0)
  }

  expect walks.any(card => card.grows())
  for card in walks {
    growth = card.stride()?.growth else continue
    expect (growth.way == :shorter) == figure.is_reversed

    // A smooth spiral has no corners to cut at, so its cards may begin partway through a curve.
    if figure.motif is :spiral | :coil { continue }
    if F64(card.angle()?.degrees else 0) == beats[0].bend.abs() {
      expect (F64(growth.steps) - gain).abs() <= 1.0 + 0.1 * gain
    }
  }
}
