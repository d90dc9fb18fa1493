import ./finder { find_pattern }
import ./shapes { Side, line_of, on_grid, traced }
import ./shorthand { curve }

expect read_aloud(curve(9, -90, growth: -2)) == "Walk 9 curving 90° left, then 2 shorter each time"

test "a pattern that shrinks is said to, even if it leaves the paper before its steps run out" {
  stairs = List.filled_by(20, i => Side {
    length: 90.0 - F64(i / 2) * 30.0 / 9.0,
    turn: [90.0, -90.0][i % 2],
  })

  finding = find_pattern(line_of(traced(stairs)))
  expect describe(finding.recipe, finding)
    == "Your pattern shrinks each time! It takes just 6 cards. Try changing a number."
}

test "a pattern in which one walk grows and another shrinks is said to do both" {
  finding = find_pattern(line_of(on_grid("R20 U60 R35 U50 R50 U40 R65 U30")))
  expect describe(finding.recipe, finding)
    == "Part of your pattern grows, and part shrinks! It takes 6 cards. When my steps go below zero, I walk backward."
}

test "changed cards get the warning just when some steps go below zero" {
  finding = find_pattern(line_of(on_grid("U60 R50 D40")))
  expect describe(Recipe { ..finding.recipe, repeats: 7 }, finding)
    == "New numbers, new trail! I do just what the cards say."
  expect describe(Recipe { ..finding.recipe, repeats: 8 }, finding)
    == "New numbers, new trail! When my steps go below zero, I walk backward."
}
