// Adds, twins, removes and moves cards. Each gives a whole new deck, or else fails with a Refusal.
import ./deck { Deck, Face, Slip, deepest, depth_above, end_of }
import ./limits { Allowed, Refusal, allowed, max_cards }

// A place to put a card: above the one that's now at `at`, with `depth` Repeats round it.
pub data Gap { at: Size, depth: Int }

// Where Repeats end there's a gap inside each of them, and one after them all.
pub fn Gap.is_in(self, slips: [Slip]) -> Bool {
  @at <= slips.size and (slips.get(@at)?.depth else 0) <= @depth <= depth_above(slips, @at)
}

// A Repeat can't be put inside itself.
pub fn Gap.is_inside(self, slips: [Slip], at: Size) -> Bool {
  at < @at <= end_of(slips, at) and @depth > slips[at].depth
}

// A card that's put just above or below itself stays where it is.
pub fn Gap.is_beside(self, slips: [Slip], at: Size) -> Bool {
  (@at == at or @at == end_of(slips, at)) and @depth == slips[at].depth
}

// The position that the card at `at` has once it's been moved here.
pub fn Gap.landing(self, slips: [Slip], at: Size) -> Size {
  if @at <= at { @at } else { @at - (end_of(slips, at) - at) }
}

// They're listed from the top down.
pub fn gaps_in(slips: [Slip]) -> List<Gap> {
  var gaps = List<Gap>()
  for at in 0..=slips.size {
    for depth in reverse 0..=deepest {
      if Gap { at, depth }.is_in(slips) { gaps.push(Gap { at, depth }) }
    }
  }

  gaps
}

pub fn added(deck: Deck, face: Face, gap: Gap) -> Allowed {
  require gap.is_in(deck.slips)
  claim if succeeds {
    result.facing == deck.facing
      and result.slips
        == deck.slips[..gap.at] + [Slip { face, depth: gap.depth }] + deck.slips[gap.at..]
  }

  // A new Repeat is empty.
  claim if succeeds { end_of(result.slips, gap.at) == gap.at + 1 }
  claim if succeeds { result.card_count() <= 60 }

  if deck.card_count() >= max_cards { fail Refusal.too_many_cards }
  put_in(deck, [Slip { face, depth: 0 }], gap)
}

// A Repeat's twin comes after all that it holds, and holds twins of those.
pub fn twinned(deck: Deck, at: Size) -> Allowed {
  require at < deck.slips.size
  spec twin = end_of(deck.slips, at)
  spec size = twin - at
  claim if succeeds {
    result.facing == deck.facing and result.slips.size == deck.slips.size + size
  }

  // The twin says just what its card says, as deep, and neither holds any of the other's cards.
  claim if succeeds { result.slips[twin..twin + size] == deck.slips[at..twin] }
  claim if succeeds {
    end_of(result.slips, at) == twin and end_of(result.slips, twin) == twin + size
  }

  // The rest are as they were, and in the same order.
  claim if succeeds {
    result.slips[..twin] + result.slips[twin + size..] == deck.slips
  }

  // No Repeat above loses a card, and only those that hold the card get its twin.
  claim if succeeds {
    every above in 0..at {
      end_of(result.slips, above)
        == end_of(deck.slips, above) + (if end_of(deck.slips, above) > at { size } else { 0 })
    }
  }

  claim if succeeds { result.card_count() <= 60 }

  end = end_of(deck.slips, at)
  if deck.card_count() + (end - at) > max_cards { fail Refusal.too_many_cards }
  allowed(Deck { ..deck, slips: deck.slips[..end] + deck.slips[at..end] + deck.slips[end..] })
}

// A Repeat leaves its cards where it stood.
pub fn removed(deck: Deck, at: Size) -> Allowed {
  require at < deck.slips.size
  claim if succeeds {
    result.facing == deck.facing and result.slips.size == deck.slips.size - 1
  }

  claim if succeeds {
    every i, slip in deck.slips {
      if i < at {
        result.slips[i] == slip
      } else if i >= end_of(deck.slips, at) {
        result.slips[i - 1] == slip
      } else if i > at {
        result.slips[i - 1].face == slip.face and result.slips[i - 1].depth == slip.depth - 1
      }
    }
  }

  end = end_of(deck.slips, at)
  freed = deepened(deck.slips[at + 1..end], -1)
  allowed(Deck { ..deck, slips: deck.slips[..at] + freed + deck.slips[end..] })
}

// A Repeat takes its cards along.
pub fn moved(deck: Deck, at: Size, gap: Gap) -> Allowed {
  require at < deck.slips.size and gap.is_in(deck.slips) and not gap.is_inside(deck.slips, at)
  spec size = end_of(deck.slips, at) - at
  spec to = if gap.at <= at { gap.at } else { gap.at - size }
  claim if succeeds {
    result.facing == deck.facing and result.slips.size == deck.slips.size
  }

  // The card lands in the gap, and holds just what it did.
  claim if succeeds { end_of(result.slips, to) == to + size }
  claim if succeeds {
    every i in 0..size {
      result.slips[to + i].face == deck.slips[at + i].face
        and result.slips[to + i].depth - gap.depth
          == deck.slips[at + i].depth - deck.slips[at].depth
    }
  }

  // The rest are as they were, and in the same order.
  claim if succeeds {
    result.slips[..to] + result.slips[to + size..] == deck.slips[..at] + deck.slips[at + size..]
  }

  end = end_of(deck.slips, at)
  rest = Deck { ..deck, slips: deck.slips[..at] + deck.slips[end..] }
  lifted = deepened(deck.slips[at..end], -deck.slips[at].depth)
  put_in(rest, lifted, Gap { ..gap, at: gap.landing(deck.slips, at) })
}

fn put_in(deck: Deck, slips: [Slip], gap: Gap) -> Allowed {
  placed = deepened(slips, gap.depth)
  if placed.any(slip => slip.depth_below() > deepest) { fail Refusal.too_deep }
  allowed(Deck { ..deck, slips: deck.slips[..gap.at] + placed + deck.slips[gap.at..] })
}

fn deepened(slips: [Slip], levels: Int) -> List<Slip> {
  slips.map(slip => Slip { ..slip, depth: slip.depth + levels })
}
