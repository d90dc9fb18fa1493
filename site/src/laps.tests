import ./shapes { flourish, line_of, loops, on_grid, oval, spiral, stairs, star }

fn lap_of(stroke: [Point]) -> Int? { outline_of(line_of(stroke))?.lap.round().to_int() }

test "an outline is found however often it's gone round, and even if it crosses itself" {
  expect lap_of(on_grid("U40 R100 D40 L100 ".repeat(each(2, 3, 7)))) == 280
  expect lap_of(on_grid("U40 R40 D80 R40 U40 L80 ".repeat(2) + "U40")) == 320
  expect lap_of(on_grid("R100 L100 ".repeat(3))) == 200
  expect lap_of(oval(100.0, 100.0, 30.0, 900.0)) is some(313 | 314)
}

test "a lap isn't cut short where the line passes near its beginning" {
  expect lap_of(on_grid("R28 L32 R4 ".repeat(4))) == 64
  expect lap_of(on_grid("R79 D20 L100 U20 R21 ".repeat(2))) == 240
}

test "a later lap may stray by a tenth of the width or height, inward or outward" {
  first = "U40 R100 D40 L100"
  expect lap_of(on_grid("{first} U50 R100 D50 L100")) is not none
  expect lap_of(on_grid("{first} U52 R100 D52 L100")) is none
  expect lap_of(on_grid("{first} U30 R100 D30 L100")) is not none
  expect lap_of(on_grid("{first} U28 R100 D28 L100")) is none
}

test "the second lap may stop a little short, but has to go round" {
  first = "U40 R100 D40 L100"
  expect lap_of(on_grid("{first} U40 R100 D40 L90")) is not none
  expect lap_of(on_grid("{first} U40 R100 D40 L50")) is none
  expect lap_of(on_grid("{first} R100 L100 R100 L100")) is none
}

test "other lines have no outline" {
  expect lap_of(each(star(), stairs(), spiral(), loops(), flourish(), on_grid("R9"))) is none
}

test "the laps of a tight spiral change in size, and those of a wobbly oblong don't" {
  spiralling = on_grid("U25 R70 D29 L70 U33 R70 D37 L70")
  expect outline_of(line_of(each(spiralling, spiralling.reversed())))?.changes_size == true
  expect outline_of(line_of(on_grid("U25 R70 D27 L72 U28 R71 D26 L70")))?.changes_size == false
}
