// Drawings to borrow. They're as wobbly as a child's, and the tortoise is told nothing about them.
import ./geometry { Point }
import ./hand { draw_by_hand }
import ./recipe { Recipe }
import ./shorthand { curve, turn, walk }

pub table Example | label: Str {
  stairs          | "Stairs"
  star            | "Star"
  spiral          | "Spiral"
  maze            | "Maze"
  towers          | "Towers"
  waves           | "Waves"
  loops           | "Loops"
  flower          | "Flower"
}

pub fn Example.stroke(self) -> List<Point> { draw_by_hand(@model(), 1.0, 3) }

// This is what the hand is trying to draw.
fn Example.model(self) -> Recipe {
  match self {
    :stairs => Recipe { facing: 90, repeats: 4, cards: [walk(26), turn(-90), walk(22), turn(90)] }
    :star => Recipe { facing: 18, repeats: 5, cards: [walk(120), turn(144)] }
    :spiral => Recipe { facing: 0, repeats: 10, cards: [curve(14, 90, growth: 10)] }
    :maze => Recipe { facing: 0, repeats: 9, cards: [walk(12, growth: 10), turn(90)] }
    :towers => Recipe {
      facing: 0,
      repeats: 4,
      cards: [
        walk(24, growth: 22), turn(90), walk(20), turn(90),
        walk(24, growth: 22), turn(-90), walk(20), turn(-90),
      ],
    }
    :waves => Recipe { facing: 10, repeats: 3, cards: [curve(40, 160), curve(40, -160)] }
    :loops => Recipe { facing: 180, repeats: 4, cards: [curve(85, -180), curve(30, -180)] }
    :flower => Recipe { facing: 340, repeats: 6, cards: [curve(80, 220), turn(-160)] }
  }
}
