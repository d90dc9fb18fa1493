import ./finder { find_pattern }
import ./piles { cards, repeat }
import ./shapes { Side, line_of, on_grid, traced }
import ./shorthand { curve, turn, walk }

expect read_aloud(curve(9, -90, growth: -2)) == "Walk 9 curving 90° left, then 2 shorter each time"

test "a pattern that shrinks is said to, even if it leaves the paper before its steps run out" {
  stairs = List.filled_by(20, i => Side {
    length: 90.0 - F64(i / 2) * 30.0 / 9.0,
    turn: [90.0, -90.0][i % 2],
  })

  finding = find_pattern(line_of(traced(stairs)))
  expect describe(deck_of(finding.recipe), finding)
    == "Your pattern shrinks each time! It takes just 6 cards. Try changing a number."
}

test "a pattern in which one walk grows and another shrinks is said to do both" {
  finding = find_pattern(line_of(on_grid("R20 U60 R35 U50 R50 U40 R65 U30")))
  expect describe(deck_of(finding.recipe), finding)
    == "Part of your pattern grows, and part shrinks! It takes 6 cards. When my steps go below zero, I walk backward."
}

test "changed cards get the warning just when some steps go below zero" {
  finding = find_pattern(line_of(on_grid("U60 R50 D40")))
  expect describe(deck_of(Recipe { ..finding.recipe, repeats: 7 }), finding)
    == "New numbers, new trail! I do just what the cards say."
  expect describe(deck_of(Recipe { ..finding.recipe, repeats: 8 }), finding)
    == "New numbers, new trail! When my steps go below zero, I walk backward."
}

test "cards are the child's own once they differ in more than numbers and words" {
  finding = find_pattern(line_of(on_grid("U60 R60 D60 L60")))
  for (slips, words) in [
    (repeat(5, cards([walk(9, growth: 1), turn(-5)])), "New numbers, new trail!"),
    (repeat(12, cards([turn(90), walk(60)])), "These are your own 4 cards!"),
    (repeat(12, cards([curve(60, 0), turn(90)])), "These are your own 4 cards!"),
    (repeat(12, cards([walk(60)])) + cards([turn(90)]), "These are your own 4 cards!"),
    (repeat(3, cards([walk(1, growth: -1)])), "These are your own 3 cards! When my steps go below"),
  ] {
    expect describe(Deck { facing: 0, slips }, finding).starts_with(words)
  }

  expect describe(deck_of(finding.recipe), none).starts_with("These are your own 4 cards!")
}
