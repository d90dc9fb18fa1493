import ./finder { find_pattern }
import ./shapes { line_of, spiral, star, stairs, through }

test "each card is listed with the numbers that were drawn for it" {
  stroke =
    through([(0.0, 0.0), (42.0, 0.0), (42.0, -20.0), (80.0, -20.0), (80.0, -42.0), (120.0, -42.0)])
  winner = find_pattern(line_of(stroke)).winner else panic("stairs repeat")
  expect roundings(winner).map(row => row.drawn) == [[42, 38, 40], [90, 90], [20, 22], [90, 90]]
}

test "the shortlist has the winner, and nothing before it fits" {
  finding = find_pattern(line_of(each(stairs(), star(), spiral())))
  listed = shortlist(finding, each(2, 4))
  expect listed.first_where(guess => guess.fit.is_close()) == finding.winner
}
