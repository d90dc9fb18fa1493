test "any whole number spells itself, or the nearest limit" (number: i32, zeros: Bool) {
  text = if zeros and number >= 0 { "00{number}" } else { "{number}" }
  expect spelled(text, 1, 360) == Int(number).clamp(1, 360)
}

test "a number can be written in other ways, and be followed by a fraction or a word" {
  expect spelled(each(" 45 ", "+45", "٤٥", "４５", "45.", "45.9", "45 cats"), 0, 300) == 45
  expect spelled(each("1,000", "9".repeat(40)), 0, 300) == 300
}

test "other text spells nothing" {
  expect spelled(each("", " ", "-", ".5", "x", "x5", "1o0", "4 5", "4,5", "3-4"), 0, 300) is none
}
