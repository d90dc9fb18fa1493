// Follows a recipe's cards, and lists each thing that the tortoise does. It's all in whole numbers,
// so nothing drifts, however long the walk.
import ./recipe { Card, Recipe, max_repeats }

pub type Round = Int where 0 <= it < max_repeats
pub type Bearing = Int where 0 <= it < 360

// One card, followed once. Steps below zero are walked backward, and degrees are to the right.
pub data Move { round: Round, card: Size, bearing: Bearing, steps: Int, degrees: Int }

// These two say what a card means, in the words that are printed on it.
spec fn steps_said(card: Card, round: Int) -> Int {
  match card {
    :turn(_) => 0
    :walk(stride) | :curve(stride, _) => match stride.growth {
      none => stride.steps
      some(growth) if growth.way == :longer => stride.steps + round * growth.steps
      some(growth) => stride.steps - round * growth.steps
    }
  }
}

spec fn degrees_said(card: Card) -> Int {
  match card {
    :walk(_) => 0
    :turn(angle) | :curve(_, angle) => if angle.side == :left {
      -angle.degrees
    } else {
      angle.degrees
    }
  }
}

spec fn obeys(move: Move, cards: [Card]) -> Bool {
  move.card < cards.size
    and move.steps == steps_said(cards[move.card], move.round)
    and move.degrees == degrees_said(cards[move.card])
}

// The tortoise takes the next card, or else the top card of the next round, and it sets off the way
// that the last move left it facing.
spec fn leads_to(last: Move, card_count: Int, round: Int, card: Int, bearing: Int) -> Bool {
  bearing == (last.bearing + last.degrees).floor_mod(360)
    and if last.card + 1 < card_count {
      round == last.round and card == last.card + 1
    } else {
      round == last.round + 1 and card == 0
    }
}

spec fn is_in_order(moves: [Move], card_count: Int) -> Bool {
  every i in 1..moves.size {
    leads_to(moves[i - 1], card_count, moves[i].round, moves[i].card, moves[i].bearing)
  }
}

pub fn follow(recipe: Recipe) -> List<Move> {
  claim result.size == (recipe.repeats else 1) * recipe.cards.size
  claim every move in result { obeys(move, recipe.cards) }
  claim if result.first() is some(first) {
    first.round == 0 and first.card == 0 and first.bearing == recipe.facing % 360
  }

  claim is_in_order(result, recipe.cards.size)

  // If a recipe is said not to grow, each card walks as far in every round as in the first.
  claim if not recipe.grows() {
    every move in result { move.steps == steps_said(recipe.cards[move.card], 0) }
  }

  var moves = List<Move>()
  var bearing: Bearing = recipe.facing % 360
  for round in 0..recipe.rounds() {
    for index, card in recipe.cards {
      // The last move leads to the card that comes next, which may be in the next round.
      invariant if moves.last() is some(last) {
        if index < recipe.cards.size {
          leads_to(last, recipe.cards.size, round, index, bearing)
        } else {
          leads_to(last, recipe.cards.size, round + 1, 0, bearing)
        }
      }

      degrees = card.angle()?.signed() else 0
      moves.push(Move { round, card: index, bearing, steps: steps_in(card, round), degrees })
      bearing = (bearing + degrees).floor_mod(360)
    }
  }

  moves
}

fn steps_in(card: Card, round: Round) -> Int {
  stride = card.stride() else return 0
  stride.steps + round * (stride.growth?.signed() else 0)
}
