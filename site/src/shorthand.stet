// Short ways to write a card. Right and longer are positive.
import ./recipe { Angle, Card, Growth, Steps, Stride }

pub fn walk(steps: Steps, growth: Int = 0) -> Card { :walk(stride(steps, growth)) }

pub fn curve(steps: Steps, degrees: Int, growth: Int = 0) -> Card {
  :curve(stride(steps, growth), Angle.from_signed(degrees))
}

pub fn turn(degrees: Int) -> Card { :turn(Angle.from_signed(degrees)) }

fn stride(steps: Steps, growth: Int) -> Stride {
  Stride { steps, growth: if growth == 0 { none } else { Growth.from_signed(growth) } }
}
