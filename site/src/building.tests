import ./moves { follow }
import ./piles { Thing, cards, laid_out, nested_growth, pile_of, repeat }
import ./recipe { Repeats }
import ./shorthand { turn, walk }

fn deck(slips: List<Slip>) -> Deck { Deck { facing: 0, slips } }

test "there's a gap above each card, and at the end of each Repeat and of the deck" {
  expect gaps_in([]) == [Gap { at: 0, depth: 0 }]
  expect gaps_in(repeat(2, repeat(3, [])) + cards([walk(1)])).map(gap => (Int(gap.at), gap.depth))
    == [(0, 0), (1, 1), (2, 2), (2, 1), (2, 0), (3, 0)]
}

test "a Repeat that's inside another can't hold a third, however it gets there" {
  expect added(deck(nested_growth()), :repeat(2), Gap { at: 2, depth: 2 }) fails Refusal.too_deep
  slips = repeat(2, []) + repeat(3, repeat(4, []))
  expect moved(deck(slips), 1, Gap { at: 1, depth: 1 }) fails Refusal.too_deep
  expect moved(deck(slips), 0, Gap { at: 3, depth: 2 }) fails Refusal.too_deep
  expect moved(deck(slips), 0, Gap { at: 3, depth: 1 }).slips
    == repeat(3, repeat(4, []) + repeat(2, []))
}

test "cards can be added up to 60, and a longer copy can still be rearranged" {
  top = Gap { at: 0, depth: 0 }
  full = added(deck(cards(List.filled(58, turn(90)))), :repeat(2), top)
  expect full.card_count() == 60
  expect added(full, :card(walk(30)), top) fails Refusal.too_many_cards
  long = deck(cards(List.filled(99, turn(90)) + [walk(5)]))
  expect added(long, :card(walk(30)), top) fails Refusal.too_many_cards
  expect moved(long, 99, top).slips == cards([walk(5)] + List.filled(99, turn(90)))
  expect removed(long, 0).card_count() == 100
}

test "there can be 18,000 moves and no more, whether a card is added or moved in" {
  step = cards([walk(1)])
  almost = deck(repeat(100, repeat(179, step)) + step)
  full = moved(almost, 3, Gap { at: 3, depth: 1 })
  expect follow(full).size == 18_000
  expect added(full, :card(turn(90)), Gap { at: 4, depth: 0 }) fails Refusal.too_many_moves
  expect moved(almost, 3, Gap { at: 3, depth: 2 }) fails Refusal.too_many_moves
  expect added(full, :repeat(2), Gap { at: 4, depth: 1 }).card_count() == 6
}

test "a twin is made only if all of its cards fit in 60" {
  square = repeat(4, cards([walk(60), turn(90)]))
  expect twinned(deck(square + cards(List.filled(53, turn(1)))), 0).card_count() == 60
  tight = deck(square + cards(List.filled(54, turn(1))))
  expect twinned(tight, 0) fails Refusal.too_many_cards
  full = twinned(twinned(tight, 1), 1)
  expect full.card_count() == 60
  expect twinned(full, 1) fails Refusal.too_many_cards
  expect twinned(deck(cards(List.filled(99, turn(90)))), 0) fails Refusal.too_many_cards
}

test "a twin may bring the moves to 18,000 and no more" {
  at = each(0, 1, 2)
  half = repeat(100, repeat(90, cards([walk(1)])))
  expect follow(twinned(deck(half), at)).size == 18_000
  expect twinned(deck(half + cards([turn(90)])), at) fails Refusal.too_many_moves
}

// The model writes the cards in a row, with a bracket where each Repeat ends. So every place in the
// row is a gap, and it needs no depths.
type Mark = face(Face) | bracket

fn marks_of(things: [Thing]) -> List<Mark> {
  things.flat_map(thing => match thing {
    :card(card) => [Mark.face(:card(card))].list()
    :repeat(repeats, held) => [Mark.face(:repeat(repeats))] + marks_of(held) + [Mark.bracket]
  })
}

// The mark of the card at this position, and the one after its bracket if it has one.
fn span_of(marks: [Mark], at: Int) -> (Int, Int) {
  from = List.filled_by(marks.size, i => i).filter(i => marks[i] != :bracket)[at]
  var to = from, open = 0
  loop {
    if marks[to] is :face(:repeat(_)) { open += 1 }
    if marks[to] == :bracket { open -= 1 }
    to += 1
    if open == 0 { return (from, to) }
  }
}

fn expect_like(marks: [Mark], change: fn() -> Allowed fails Refusal) {
  var slips = List<Slip>(), open = List<Repeats>(), moves = 0, is_too_deep = false
  for mark in marks {
    :face(face) = mark else {
      _ = open.pop()
      continue
    }

    slips.push(Slip { face, depth: open.size })
    match face {
      :repeat(repeats) => open.push(repeats)
      :card(_) => moves += (open.get(0) else 1) * Int(open.get(1) else 1)
    }

    if open.size > 2 { is_too_deep = true }
  }

  if is_too_deep {
    expect change() fails Refusal.too_deep
  } else if moves > 18_000 {
    expect change() fails Refusal.too_many_moves
  } else {
    expect change().slips == slips
  }
}

test "every add, removal and move of any cards comes out as it does with brackets" (seed: u16) {
  // Some of these are at the limit on moves.
  heavy: Thing = :repeat(100, [:repeat(90, [:card(walk(1))])])
  things = pile_of(seed) + List.filled(Int(seed % 2), heavy)
  (before, marks) = (deck(laid_out(things)), marks_of(things))
  gaps = gaps_in(before.slips)
  expect gaps.size == marks.size + 1
  if before.card_count() >= 60 { return }
  for i, gap in gaps {
    expect_like(
      marks[..i] + [Mark.face(:card(walk(30)))] + marks[i..],
      () => added(before, :card(walk(30)), gap),
    )
    expect_like(
      marks[..i] + [Mark.face(:repeat(2)), Mark.bracket] + marks[i..],
      () => added(before, :repeat(2), gap),
    )
  }

  for at in 0..before.slips.size {
    (from, to) = span_of(marks, at)
    expect_like(
      marks[..from] + marks[from + 1..max(to - 1, from + 1)] + marks[to..],
      () => removed(before, at),
    )
    for i, gap in gaps {
      expect gap.is_inside(before.slips, at) == (from < i < to)
      expect gap.is_beside(before.slips, at) == (i == from or i == to)
      if from < i < to { continue }
      after = if i <= from {
        marks[..i] + marks[from..to] + marks[i..from] + marks[to..]
      } else {
        marks[..from] + marks[to..i] + marks[from..to] + marks[i..]
      }

      expect_like(after, () => moved(before, at, gap))
    }
  }
}

test "the twin of any card comes out as it does with brackets" (seed: u16) {
  // Some of these are near the limit on moves, and some near the one on cards.
  heavy: Thing = :repeat(100, [:repeat(89, [:card(walk(1))])])
  things = pile_of(seed)
    + List.filled(Int(seed % 3), heavy)
    + List.filled(Int(seed % 55), Thing.card(turn(90)))
  (before, marks) = (deck(laid_out(things)), marks_of(things))
  for at in 0..before.slips.size {
    (from, to) = span_of(marks, at)
    after = marks[..to] + marks[from..]
    if 1 + after.count(mark => mark != :bracket) > 60 {
      expect twinned(before, at) fails Refusal.too_many_cards
    } else {
      expect_like(after, () => twinned(before, at))
    }
  }
}
