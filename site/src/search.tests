import ./geometry { Point }
import ./recipe { Card, Recipe }
import ./shapes { flourish, line_of, stairs, through }
import ./shorthand { turn, walk }

fn close_guesses(stroke: [Point]) -> List<Guess> {
  guesses_for(line_of(stroke)).filter(guess => guess.fit.is_close())
}

test "a staircase fits one stair four times, and also two stairs twice" {
  stair: List<Card> = [walk(30), turn(-90), walk(20), turn(90)]
  guesses = close_guesses(stairs())
  expect guesses.any(guess => {
    guess.recipe == Recipe { facing: 90, cards: stair, repeats: 4 }
      and guess.start.distance_to(stairs()[0]) < 0.01
  })

  expect guesses.any(
    guess => guess.recipe == Recipe { facing: 90, cards: stair + stair, repeats: 2 }
  )
}

test "a hook at the start doesn't hide the repeat" {
  expect not close_guesses(through([(48.0, 158.0)]) + stairs()).is_empty()
}

test "nothing fits a line that doesn't repeat" { expect close_guesses(flourish()).is_empty() }
