import ./deck { deck_of }
import ./geometry { Point }
import ./recipe { Recipe }
import ./shorthand { turn, walk }
import ./trail { lay_trail }

fn legs() -> List<Leg> {
  lay_trail(
    deck_of(Recipe { facing: 90, cards: [walk(110), turn(120), walk(0), walk(55)] }),
    Point {},
  )
}

test "time that's left over from one leg goes to the next" {
  expect Progress {}.after(1.0, legs(), 1.0) == Progress { leg: 0, share: 0.5 }
  expect Progress { share: 0.5 }.after(1.25, legs(), 1.0) == Progress { leg: 1, share: 0.5 }
  expect Progress {}.after(3.6, legs(), 1.0)?.leg == 3
  expect Progress {}.after(3.7, legs(), 1.0) is none
}

test "from twice as far away, the tortoise covers twice the ground" {
  expect Progress {}.after(0.5, legs(), 2.0) == Progress { leg: 0, share: 0.5 }
}

expect reach_by_leg(legs()).map(reach => reach.height().round()) == [0.0, 0.0, 0.0, 48.0]
