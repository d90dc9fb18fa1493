import ./deck { deck_of }
import ./piles { Thing, cards, laid_out, nested_growth, pile_of, repeat }
import ./recipe { Recipe }
import ./shorthand { curve, turn, walk }

fn summary(recipe: Recipe) -> List<(Int, Int, Int)> {
  follow(deck_of(recipe)).map(move => (Int(move.bearing), move.steps, move.degrees))
}

test "a growing walk is longer in each round, and turns add up past north" {
  recipe = Recipe { facing: 270, cards: [walk(10, growth: 3), turn(100)], repeats: 2 }
  expect summary(recipe) == [(270, 10, 0), (270, 0, 100), (10, 13, 0), (10, 0, 100)]
}

test "a shrinking curve goes on below zero" {
  recipe = Recipe { facing: 360, cards: [curve(5, -90, growth: -4)], repeats: 3 }
  expect summary(recipe) == [(0, 5, -90), (270, 1, -90), (180, -3, -90)]
}

test "without a Repeat card, the cards are followed once" {
  recipe = Recipe { facing: 45, cards: [walk(7), turn(-50), walk(2)] }
  expect summary(recipe) == [(45, 7, 0), (45, 0, -50), (355, 2, 0)]
  expect recipe.card_count() == 4
}

fn steps_walked(slips: [Slip]) -> List<Int> {
  follow(Deck { facing: 0, slips }).map(move => move.steps).filter(steps => steps != 0)
}

test "each time counts the rounds of the nearest Repeat, and starts over with it" {
  expect steps_walked(nested_growth()) == [10, 15, 20, 40, 10, 15, 20, 60]
}

test "outside every Repeat, a growing card is walked at its first size" {
  growing = cards([walk(7, growth: 3)])
  expect steps_walked(growing + repeat(2, growing) + growing) == [7, 7, 10, 7]
}

test "an empty Repeat does nothing, even to the card below it" {
  expect steps_walked(
    repeat(3, []) + cards([walk(5)]) + repeat(2, repeat(3, []) + cards([walk(9)]))
  ) == [5, 9, 9]
}

// The steps and degrees of each move, worked out from Repeats that really hold their cards.
fn plainly_followed(things: [Thing], round: Int) -> List<(Int, Int)> {
  var moves = List<(Int, Int)>()
  for thing in things {
    match thing {
      :card(card) => moves.push(
        ((card.stride()?.steps else 0) + round * card.gain(), card.angle()?.signed() else 0)
      )
      :repeat(repeats, held) => for time in 0..repeats {
        moves.append(plainly_followed(held, time))
      }
    }
  }

  moves
}

test "any arrangement is followed as a plain tortoise would" (seed: u16) {
  things = pile_of(seed)
  moves = follow(Deck { facing: 0, slips: laid_out(things) })
  expect moves.map(move => (move.steps, move.degrees)) == plainly_followed(things, 0)
  expect move_count(Deck { facing: 0, slips: laid_out(things) }) == moves.size
}
