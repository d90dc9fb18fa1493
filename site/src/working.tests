import ./finder { find_pattern }
import ./examples { Example }
import ./recipe { Degrees }
import ./shapes { Side, line_of, spiral, star, stairs, through, traced }

test "each card is listed with the numbers that were drawn for it" {
  stroke =
    through([(0.0, 0.0), (42.0, 0.0), (42.0, -20.0), (80.0, -20.0), (80.0, -42.0), (120.0, -42.0)])
  winner = find_pattern(line_of(stroke)).winner else panic("stairs repeat")
  expect roundings(winner).map(row => row.drawn) == [[42, 38, 40], [90, 90], [20, 22], [90, 90]]
}

test "the shortlist has the winner, and nothing before it fits" {
  finding = find_pattern(line_of(each(stairs(), star(), spiral())))
  listed = shortlist(finding, each(2, 4))
  expect listed.first_where(guess => guess.fit.is_close()) == finding.winner
}

type Percent = Int where 20 <= it <= 100

test "a listed recipe is the winner, is shorter and doesn't fit, or fits and is longer" (
  example: Example,
  drawn: Percent,
) {
  set_time_limit(120s)
  stroke = example.stroke()
  finding = find_pattern(line_of(stroke[..stroke.size * drawn / 100]))
  listed = shortlist(finding, 4)
  expect listed.size <= min(4, count_tried(finding))
  expect listed.is_empty() == finding.guesses.is_empty()
  expect listed.count(guess => guess.recipe == finding.winner?.recipe)
    == Int(finding.winner is not none)
  for guess in listed {
    expect finding.guesses.has(guess)
    if guess == finding.winner { continue }
    is_longer = finding.winner is not none and guess.recipe.cards.size > finding.recipe.cards.size
    expect guess.fit.is_close() == is_longer
  }
}

type Length = Int where 25 <= it <= 60
type Corner = Int where 70 <= it <= 130

test "the numbers that the child is said to have drawn are those that were drawn" (
  first: Length,
  corner: Corner,
  slant: Degrees,
) {
  set_time_limit(120s)
  sides = List.filled_by(6, i => Side { length: F64(first + 10 * i), turn: -F64(corner) })
  finding = find_pattern(line_of(traced(sides, F64(slant))))
  winner = finding.winner else panic("a spiral repeats")
  rows = roundings(winner)

  // The first walk is short enough to be left out as a hook, and then it isn't listed.
  kept = sides[Int(winner.pieces[0].from > 0)..]
  expect rows.map(row => row.card) == finding.recipe.cards
  expect rows.map(row => row.drawn.size) == [kept.size, kept.size - 1]
  for i, steps in rows[0].drawn { expect (F64(steps) - kept[i].length).abs() <= 2.0 }
  for degrees in rows[1].drawn { expect (degrees - corner).abs() <= 3 }
}
