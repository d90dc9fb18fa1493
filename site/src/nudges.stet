// Rounding each card by itself leaves a round a few steps from where it should end. This changes
// the cards by a step here and a degree there, until it ends in the right place.
import ./geometry { Point }
import ./recipe { Angle, Recipe, Steps, Stride }
import ./trail { way_moved }

// A round that's still far off after this many passes isn't what the child drew.
const most_passes = 12

// A change costs this much times its square, where a miss costs its square. That shares them out.
const change_cost = 0.02

// Each has a card's position. A swing takes a degree from the card's angle and gives it to the one
// before, so the total turn stays as it is.
type Knob = steps(Size) | swing(Size)

// One click of a knob, how far that moves the end of the round, and what it adds to the cost.
data Nudge { knob: Knob, click: Int, effect: Point, cost: F64 }

// Nudging never adds a card or takes one away, and leaves the Repeat card alone.
spec fn is_alike(one: Recipe, other: Recipe) -> Bool {
  one.repeats == other.repeats
    and one.cards.size == other.cards.size
    and one.cards.count(card => card is not :turn(_))
      == other.cards.count(card => card is not :turn(_))
}

// `aim` is the way that one round should move the tortoise.
pub fn nudged_to(take recipe: Recipe, aim: Point) -> Recipe {
  claim is_alike(result, old recipe)

  var clicks = Map<Knob, Int>()
  for _ in 0..most_passes {
    chosen = best_nudges(nudges_for(recipe, clicks), aim - way_moved(recipe, 1))
    if chosen.is_empty() { break }
    for nudge in chosen {
      recipe = clicked(copy recipe, nudge.knob, nudge.click) else break
      clicks.get_or_insert(nudge.knob, 0) += nudge.click
    }
  }

  recipe
}

// `clicks` tells how far each knob has been turned already.
fn nudges_for(recipe: Recipe, clicks: Map<Knob, Int>) -> List<Nudge> {
  moved = way_moved(recipe, 1)
  var nudges = List<Nudge>()
  for at in 0..recipe.cards.size {
    for knob in [Knob.steps(at), :swing(at)] {
      for click in [1, -1] {
        effect = way_moved(clicked(copy recipe, knob, click) else continue, 1) - moved
        cost = change_cost * F64(2 * (clicks.get(knob) else 0) * click + 1)
        nudges.push(Nudge { knob, click, effect, cost })
      }
    }
  }

  nudges
}

// One click may always overshoot, so pairs are tried too. This is empty if nothing helps.
fn best_nudges(nudges: [Nudge], miss: Point) -> List<Nudge> {
  var best = List<Nudge>(), least = squared(miss)
  for i, first in nudges {
    alone = squared(miss - first.effect) + first.cost
    if alone < least { (best, least) = ([first], alone) }
    for second in nudges[..i] {
      together = squared(miss - first.effect - second.effect) + first.cost + second.cost
      if together < least { (best, least) = ([first, second], together) }
    }
  }

  best
}

fn squared(way: Point) -> F64 { way.x * way.x + way.y * way.y }

// This is none if the card has no such number, or if a number would reach zero or pass its limit.
fn clicked(take recipe: Recipe, knob: Knob, click: Int) -> Recipe? {
  claim if result is some(changed) { is_alike(changed, old recipe) }

  match knob {
    :steps(at) => {
      stride = try recipe.cards[at].stride()
      steps = try Steps.of(stride.steps + click)
      if steps == 0 { return none }
      recipe.cards[at] = recipe.cards[at].with_stride(Stride { ..stride, steps })
      recipe
    }
    :swing(at) => {
      swung = try with_more_turn(recipe, at, -click)
      if swung.cards[..at].find_last_where(card => card.angle() is not none) is some(before) {
        return with_more_turn(swung, before, click)
      }

      // Before the first angle come the Start card, and the last angle of the round before.
      last = try swung.cards.find_last_where(card => card.angle() is not none)
      with_more_turn(Recipe { ..swung, facing: (swung.facing + click).floor_mod(360) }, last, click)
    }
  }
}

fn with_more_turn(take recipe: Recipe, at: Size, more: Int) -> Recipe? {
  claim if result is some(changed) { is_alike(changed, old recipe) }

  degrees = (try recipe.cards[at].angle()).signed() + more
  if degrees == 0 or degrees.abs() > 360 { return none }
  recipe.cards[at] = recipe.cards[at].with_angle(Angle.from_signed(degrees))
  recipe
}
