import ./shapes { Side, line_of, loops, on_grid, stairs, star, traced, waves }

test "steady patterns lie on themselves" {
  expect lies_on_itself(line_of(each(stairs(), star(), waves(), loops())))
}

type Length = Int where 10 <= it <= 140
type Walks = Int where 3 <= it <= 8

test "no line whose walks end half as long again does, or has one radius" (
  first: Length,
  walks: Walks,
) {
  (bend, turn) = each((0.0, 90.0), (0.0, 144.0), (90.0, 0.0), (180.0, 0.0), (180.0, 180.0))
  sides = List.filled_by(walks, i => {
    Side { length: F64(first) * (1.0 + 0.5 * F64(i) / F64(walks - 1)), bend, turn }
  })

  line = line_of(traced(sides))
  expect not lies_on_itself(line) and not has_one_radius(line)
}

expect not lies_on_itself(line_of(on_grid("U40 R50 D50 L50 U60 R50")))
