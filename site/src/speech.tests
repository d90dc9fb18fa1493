import ./finder { find_pattern }
import ./shapes { Side, line_of, traced }
import ./shorthand { curve }

expect read_aloud(curve(9, -90, growth: -2)) == "Walk 9 curving 90° left, then 2 shorter each time"

test "a pattern that shrinks is said to, even if it leaves the paper before its steps run out" {
  stairs = List.filled_by(20, i => Side {
    length: 90.0 - F64(i / 2) * 30.0 / 9.0,
    turn: [90.0, -90.0][i % 2],
  })

  finding = find_pattern(line_of(traced(stairs)))
  expect describe(finding.recipe, finding)
    == "Your pattern shrinks each time! It takes just 6 cards. Try changing a number."
}
