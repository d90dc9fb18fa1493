// Follows a deck's cards, and lists each thing that the tortoise does. It's all in whole numbers,
// so nothing drifts, however long the walk.
import ./deck { Deck, Slip, depth_above, end_of, is_nested }
import ./recipe { Card, max_repeats }

// A Repeat's rounds are counted from 0.
pub type RoundIndex = Int where 0 <= it < max_repeats
pub type Bearing = Int where 0 <= it < 360

// One time through the Repeat that's at this position in the deck.
pub data Round { repeat: Size, index: RoundIndex }

// The tortoise comes to the card at this position, in these rounds of the Repeats round it.
pub data Visit { card: Size, outer: Round? = none, inner: Round? = none }

// One card, followed once. Steps below zero are walked backward, and degrees are to the right.
pub data Move { visit: Visit, bearing: Bearing, steps: Int, degrees: Int }

// The round of the nearest Repeat, which is what "each time" counts.
pub fn Visit.round_index(self) -> RoundIndex { @inner?.index else @outer?.index else 0 }

// These two say what a card means, in the words that are printed on it.
spec fn steps_said(card: Card, round: Int) -> Int {
  match card {
    :turn(_) => 0
    :walk(stride) | :curve(stride, _) => match stride.growth {
      none => stride.steps
      some(growth) if growth.way == :longer => stride.steps + round * growth.steps
      some(growth) => stride.steps - round * growth.steps
    }
  }
}

spec fn degrees_said(card: Card) -> Int {
  match card {
    :walk(_) => 0
    :turn(angle) | :curve(_, angle) => if angle.side == :left {
      -angle.degrees
    } else {
      angle.degrees
    }
  }
}

spec fn obeys(move: Move, slips: [Slip]) -> Bool {
  move.visit.card < slips.size
    and slips[move.visit.card].face is :card(card)
    and move.steps == steps_said(card, move.visit.inner?.index else move.visit.outer?.index else 0)
    and move.degrees == degrees_said(card)
}

// The cards are taken from the top down. A Repeat stands for all that it holds, once in each round.
spec fn route_said(slips: [Slip], from: Size, to: Size) -> [Visit] {
  decreases slips.size - from

  if from >= to or from >= slips.size { return [] }
  end = end_of(slips, from)
  match slips[from].face {
    :card(_) => [Visit { card: from }] + route_said(slips, end, to)
    :repeat(repeats) =>
      rounds_said(route_said(slips, from + 1, end), from, repeats) + route_said(slips, end, to)
  }
}

spec fn rounds_said(held: [Visit], repeat: Size, rounds: Int) -> [Visit] {
  claim if 0 <= rounds <= max_repeats { result.size == rounds * held.size }

  if rounds <= 0 or rounds > max_repeats { return [] }
  last = Round { repeat, index: rounds - 1 }
  rounds_said(held, repeat, rounds - 1)
    + held.map(visit => Visit { card: visit.card, outer: last, inner: visit.outer })
}

// The round is one of the Repeat at this depth that holds the card, or is none if no Repeat does.
spec fn is_round_at(depth: Int, within: Round?, slips: [Slip], card: Size) -> Bool {
  if card >= slips.size { return false }
  round = within else return slips[card].depth <= depth
  round.repeat < card < end_of(slips, round.repeat)
    and slips[round.repeat].depth == depth
    and slips[round.repeat].face is :repeat(repeats)
    and round.index < repeats
}

pub fn follow(deck: Deck) -> List<Move> {
  claim result.map(move => move.visit) == route_said(deck.slips, 0, deck.slips.size)
  claim every move in result { obeys(move, deck.slips) }

  // Each move is in a round of just the Repeats that hold its card, and none goes past its last.
  claim every move in result {
    is_round_at(0, move.visit.outer, deck.slips, move.visit.card)
      and is_round_at(1, move.visit.inner, deck.slips, move.visit.card)
  }

  // The tortoise sets off as the Start card says, and then the way that the last move left it
  // facing.
  claim if result.first() is some(first) { first.bearing == deck.facing % 360 }
  claim every i in 1..result.size {
    result[i].bearing == (result[i - 1].bearing + result[i - 1].degrees).floor_mod(360)
  }

  // If no card is said to grow, each walks as far in every round as in the first.
  claim if not deck.slips.any(slip => slip.card()?.grows() == true) {
    every move in result {
      deck.slips[move.visit.card].face is :card(card) and move.steps == steps_said(card, 0)
    }
  }

  visits = route(deck.slips, 0, deck.slips.size)
  var moves = List<Move>()
  moves.reserve(visits.size)
  var bearing: Bearing = deck.facing % 360
  for visit in visits {
    card = deck.slips[visit.card].card() else panic("a route only has Walks and Turns")
    degrees = card.angle()?.signed() else 0
    moves.push(Move { visit, bearing, steps: steps_in(card, visit.round_index()), degrees })
    bearing = (bearing + degrees).floor_mod(360)
  }

  moves
}

// The Walks and Turns from one position up to another, in the order that the tortoise comes to
// them.
fn route(slips: [Slip], from: Size, to: Size) -> List<Visit> {
  require from <= to <= slips.size
  spec depth = depth_above(slips, from)
  proved require is_nested(slips) and every at in from..to { slips[at].depth >= depth }
  proved require to == slips.size or slips[to].depth < depth
  claim result == route_said(slips, from, to)
  claim every visit in result {
    from <= visit.card < slips.size and visit.card < to and not slips[visit.card].is_repeat()
  }

  claim every visit in result {
    is_round_at(depth, visit.outer, slips, visit.card)
      and is_round_at(depth + 1, visit.inner, slips, visit.card)
  }

  var visits = List<Visit>(), at = from
  while at < to {
    invariant visits + route_said(slips, at, to) == route_said(slips, from, to)
    invariant at == to or slips[at].depth == depth

    end = end_of(slips, at)
    match slips[at].face {
      :card(_) => visits.push(Visit { card: at })
      :repeat(repeats) => {
        held = route(slips, at + 1, end)
        visits.reserve(repeats * held.size)
        spec before = visits
        for index in 0..repeats {
          invariant visits == before + rounds_said(held, at, index)

          round = Round { repeat: at, index }
          for visit in held {
            visits.push(Visit { card: visit.card, outer: round, inner: visit.outer })
          }
        }
      }
    }

    at = end
  }

  visits
}

fn steps_in(card: Card, index: RoundIndex) -> Int {
  stride = card.stride() else return 0
  stride.steps + index * (stride.growth?.signed() else 0)
}

// This is quick, even for a deck that would take millions of moves.
pub fn move_count(deck: Deck) -> Int {
  claim if follow(deck) returns moves { result == moves.size }

  route_size(deck.slips, 0, deck.slips.size)
}

fn route_size(slips: [Slip], from: Size, to: Size) -> Int {
  require from <= to <= slips.size
  claim result == route_said(slips, from, to).size
  decreases slips.size - from

  var size = 0, at = from
  while at < to {
    invariant at >= from
      and size + route_said(slips, at, to).size == route_said(slips, from, to).size

    end = end_of(slips, at)
    size += match slips[at].face {
      :card(_) => 1
      :repeat(repeats) => repeats * route_size(slips, at + 1, end)
    }

    at = end
  }

  size
}
