// The changes that a child can make to the cards. Each alters one number or word, and no other.
import ./deck { Deck }
import ./recipe { Angle, Card, Degrees, ExtraSteps, Growth, Repeats, Side, Steps, Stride, Way }

pub type Tweak = facing(Degrees) | repeats(Size, Repeats) | card(Size, CardTweak)

pub type CardTweak =
  | steps(Steps)
  | degrees(Degrees)
  | extra_steps(ExtraSteps)
  | flip_side
  | flip_way
  | toggle_growth

// Every number and word that's printed on a card.
spec data Print {
  steps: Int? = none,
  extra_steps: Int? = none,
  way: Way? = none,
  degrees: Int? = none,
  side: Side? = none,
}

spec fn print_on(card: Card) -> Print {
  walking = match card {
    :turn(_) => Print {}
    :walk(stride) | :curve(stride, _) => match stride.growth {
      none => Print { steps: stride.steps }
      some(growth) => Print { steps: stride.steps, extra_steps: growth.steps, way: growth.way }
    }
  }

  match card {
    :walk(_) => walking
    :turn(angle) | :curve(_, angle) => Print { ..walking, degrees: angle.degrees, side: angle.side }
  }
}

// A card that doesn't have the number or the word is left as it is.
spec fn is_just_tweaked(was: Print, tweak: CardTweak, now: Print) -> Bool {
  match tweak {
    :steps(steps) if was.steps is not none => now == Print { ..was, steps }
    :degrees(degrees) if was.degrees is not none => now == Print { ..was, degrees }
    :extra_steps(extra_steps) if was.way is not none => now == Print { ..was, extra_steps }
    :flip_side if was.side is not none => now != was and now == Print { ..was, side: now.side }
    :flip_way if was.way is not none => now != was and now == Print { ..was, way: now.way }
    :toggle_growth if was.way is not none => now == Print { ..was, extra_steps: none, way: none }
    :toggle_growth if was.steps is not none => (now.extra_steps else 0) > 0
      and now == Print { ..was, extra_steps: now.extra_steps, way: :longer }
    else => now == was
  }
}

pub fn tweaked(deck: Deck, tweak: Tweak) -> Deck {
  claim result.facing == if tweak is :facing(facing) { facing } else { deck.facing }
  claim result.slips.size == deck.slips.size
  claim every i, slip in deck.slips {
    result.slips[i].depth == slip.depth and match (tweak, slip.face) {
      (:repeats(at, repeats), :repeat(_)) if at == i => result.slips[i].face == :repeat(repeats)
      (:card(at, change), :card(was)) if at == i =>
        result.slips[i].face is :card(now) and is_just_tweaked(print_on(was), change, print_on(now))
      else => result.slips[i].face == slip.face
    }
  }

  var slips = deck.slips
  match tweak {
    :facing(facing) => return Deck { ..deck, facing }
    :repeats(at, repeats) => if slips[at].is_repeat() { slips[at].face = :repeat(repeats) }
    :card(at, change) => if slips[at].card() is some(card) {
      slips[at].face = :card(tweaked_card(card, change))
    }
  }

  Deck { ..deck, slips }
}

fn tweaked_card(card: Card, tweak: CardTweak) -> Card {
  (stride, angle, growth) = (card.stride(), card.angle(), card.stride()?.growth)
  match tweak {
    :steps(steps) => card.with_stride(Stride { ..(stride else return card), steps })
    :degrees(degrees) => card.with_angle(Angle { ..(angle else return card), degrees })
    :extra_steps(steps) => with_growth(card, Growth { ..(growth else return card), steps })
    :flip_side => card.with_angle(angle?.flipped() else return card)
    :flip_way => with_growth(card, growth?.flipped() else return card)
    :toggle_growth => card.with_stride(stride?.with_growth_toggled() else return card)
  }
}

fn with_growth(card: Card, growth: Growth) -> Card {
  card.with_stride(Stride { ..(card.stride() else return card), growth })
}
