// The changes that a child can make to the cards. Each alters one number or word, and no other.
import ./recipe {
  Angle, Card, Degrees, ExtraSteps, Growth, Recipe, Repeats, Side, Steps, Stride, Way,
}

pub type Tweak = facing(Degrees) | repeats(Repeats) | card(Size, CardTweak)

pub type CardTweak =
  | steps(Steps)
  | degrees(Degrees)
  | extra_steps(ExtraSteps)
  | flip_side
  | flip_way
  | toggle_growth

// Every number and word that's printed on a card.
spec data Print {
  steps: Int? = none,
  extra_steps: Int? = none,
  way: Way? = none,
  degrees: Int? = none,
  side: Side? = none,
}

spec fn print_on(card: Card) -> Print {
  walking = match card {
    :turn(_) => Print {}
    :walk(stride) | :curve(stride, _) => match stride.growth {
      none => Print { steps: stride.steps }
      some(growth) => Print { steps: stride.steps, extra_steps: growth.steps, way: growth.way }
    }
  }

  match card {
    :walk(_) => walking
    :turn(angle) | :curve(_, angle) => Print { ..walking, degrees: angle.degrees, side: angle.side }
  }
}

// A card that doesn't have the number or the word is left as it is.
spec fn is_just_tweaked(was: Print, tweak: CardTweak, now: Print) -> Bool {
  match tweak {
    :steps(steps) if was.steps is not none => now == Print { ..was, steps }
    :degrees(degrees) if was.degrees is not none => now == Print { ..was, degrees }
    :extra_steps(extra_steps) if was.way is not none => now == Print { ..was, extra_steps }
    :flip_side if was.side is not none => now != was and now == Print { ..was, side: now.side }
    :flip_way if was.way is not none => now != was and now == Print { ..was, way: now.way }
    :toggle_growth if was.way is not none => now == Print { ..was, extra_steps: none, way: none }
    :toggle_growth if was.steps is not none => (now.extra_steps else 0) > 0
      and now == Print { ..was, extra_steps: now.extra_steps, way: :longer }
    else => now == was
  }
}

pub fn tweaked(recipe: Recipe, tweak: Tweak) -> Recipe {
  claim result.facing == if tweak is :facing(facing) { facing } else { recipe.facing }
  claim result.repeats == if tweak is :repeats(repeats) { some(repeats) } else { recipe.repeats }
  claim result.cards.size == recipe.cards.size
  claim every i, card in recipe.cards {
    if tweak is :card(index, change) and index == i {
      is_just_tweaked(print_on(card), change, print_on(result.cards[i]))
    } else {
      result.cards[i] == card
    }
  }

  var changed = recipe
  match tweak {
    :facing(facing) => changed.facing = facing
    :repeats(repeats) => changed.repeats = repeats
    :card(index, change) => changed.cards[index] = tweaked_card(recipe.cards[index], change)
  }

  changed
}

fn tweaked_card(card: Card, tweak: CardTweak) -> Card {
  (stride, angle, growth) = (card.stride(), card.angle(), card.stride()?.growth)
  match tweak {
    :steps(steps) => card.with_stride(Stride { ..(stride else return card), steps })
    :degrees(degrees) => card.with_angle(Angle { ..(angle else return card), degrees })
    :extra_steps(steps) => with_growth(card, Growth { ..(growth else return card), steps })
    :flip_side => card.with_angle(angle?.flipped() else return card)
    :flip_way => with_growth(card, growth?.flipped() else return card)
    :toggle_growth => card.with_stride(stride?.with_growth_toggled() else return card)
  }
}

fn with_growth(card: Card, growth: Growth) -> Card {
  card.with_stride(Stride { ..(card.stride() else return card), growth })
}
