import ./findings { is_ring }
import ./recipe { Degrees }
import ./shapes { Side, line_of, loops, on_grid, oval, plot, star, through, traced }

test "a ring may have corners or none, and go either way round" {
  stroke = each(
    oval(160.0, 80.0, 30.0, 390.0),
    on_grid("U60 R90 D60 L90"),
    through([(0.0, 0.0), (80.0, 0.0), (80.0, 60.0), (0.0, 0.0)]),
  )
  expect is_ring(stroke) and is_ring(stroke.reversed())
}

test "it may stop short or miss to one side by a tenth of its width or height" {
  expect is_ring(on_grid("U40 R100 D40 L90")) and not is_ring(on_grid("U40 R100 D40 L88"))
  expect is_ring(on_grid("U100 R40 D90 L40")) and not is_ring(on_grid("U100 R40 D88 L40"))
  expect is_ring(on_grid("U50 R90 D80 L100 U30")) and not is_ring(on_grid("U50 R88 D80 L100 U30"))
}

test "it may run on for an eighth of a lap, which isn't counted in the lap" {
  expect ring_lap(line_of(on_grid("U80 R80 D80 L80 U40"))) == 320
  expect not is_ring(on_grid("U80 R80 D80 L80 U43"))
}

test "on an oval, an eighth may be measured along the line or by slices" {
  // The first runs on for a sixth of the way round, and the second for a sixth of the area.
  expect is_ring(oval(160.0, 80.0, -22.5, 382.5)) and is_ring(oval(160.0, 80.0, 60.0, 480.0))
  expect not is_ring(oval(160.0, 80.0, 0.0, 430.0))
}

test "a flick of the pen is wobble, but a notch is a turn the other way" {
  expect is_ring(on_grid("L5 U80 R80 D80 L80")) and is_ring(on_grid("U80 R80 D80 L80 D5"))
  expect not is_ring(on_grid("U80 R70 D10 R10 D70 L80"))
}

test "a line that goes round more than once, or to and fro, is no ring" {
  circles = [60.0, 240.0].map(length => Side { length, bend: 360.0 })
  fan = [40.0, 50.0, 60.0, 70.0].map(length => Side { length, turn: 177.0 })
  expect not is_ring(
    each(star(), loops(), traced(circles), traced(fan), on_grid("U40 D50 U60 D70"))
  )
}

expect not is_ring(on_grid("R9"))

type Length = Int where 20 <= it <= 220

// An oval's length, as a percentage of its width.
type Stretch = Int where 100 <= it <= 200

type Excess = Int where 80 <= it <= 180

test "an oval that stops well short, or runs well on, is no ring" (
  width: Length,
  stretch: Stretch,
  from: Degrees,
  excess: Excess,
) {
  to = from + 360 + each(-excess, Int(excess))
  expect not is_ring(oval(F64(width * stretch) / 100.0, F64(width), F64(from), F64(to)))
}

type Turns = Int where 2 <= it <= 4

test "nor is one that goes round again, or a figure of eight" (width: Length, turns: Turns) {
  size = F64(width)
  expect not is_ring(oval(size, size, 0.0, 360.0 * F64(turns)))
  expect not is_ring(plot(1.0, t => (size * t.sin(), size * (2.0 * t).sin() / 2.0)))
}
