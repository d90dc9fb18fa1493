// Lays the tortoise's moves on the paper, end to end.
import ./deck { Deck, deck_of }
import ./geometry { Arc, Point }
import ./moves { Move, follow }
import ./recipe { Recipe, Repeats }

// A trail closes if it comes back to within this many steps of where it set off. It's just
// under a step, so that walks which differ by a whole one don't close at some slants and not
// others.
pub const most_gap = 0.95

pub data Leg { move: Move, arc: Arc }

pub fn lay_trail(deck: Deck, start: Point) -> List<Leg> {
  // There's a leg for each move, and it's drawn with that move's numbers.
  claim result.map(leg => leg.move) == follow(deck)
  claim every leg in result {
    identical(leg.arc.bearing, F64(leg.move.bearing))
      and identical(leg.arc.length, F64(leg.move.steps))
      and identical(leg.arc.bend, F64(leg.move.degrees))
  }

  // The tortoise never jumps.
  claim if result.first() is some(first) { identical(first.arc.start, start) }
  claim every i in 1..result.size { identical(result[i].arc.start, result[i - 1].arc.end()) }

  moves = follow(deck)
  var legs = List<Leg>(), position = start
  legs.reserve(moves.size)
  for move in moves {
    arc = Arc {
      start: position,
      bearing: F64(move.bearing),
      length: F64(move.steps),
      bend: F64(move.degrees),
    }

    legs.push(Leg { move, arc })
    position = arc.end()
  }

  legs
}

// The way from where the tortoise sets off to where it is after so many rounds.
pub fn way_moved(recipe: Recipe, rounds: Repeats) -> Point {
  lay_trail(deck_of(Recipe { ..recipe, repeats: rounds }), Point {}).last()?.arc.end() else Point {}
}

// Enough points along the legs to tell where they reach.
pub fn waypoints(legs: [Leg]) -> List<Point> {
  var points = List<Point>()
  for leg in legs {
    points.push(leg.arc.start)
    if leg.move.steps != 0 and leg.move.degrees != 0 {
      for eighth in 1..8 { points.push(leg.arc.at(F64(eighth) / 8.0)) }
    }
  }

  if legs.last() is some(last) { points.push(last.arc.end()) }

  points
}
