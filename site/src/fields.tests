import ./piles { cards, repeat }
import ./shorthand { curve }
import ./tweaks { tweaked }

test "a field gets the number that it's set to, or its nearest limit, and no other field does" (
  wanted: i16,
) {
  deck = Deck { facing: 10, slips: repeat(2, cards([curve(30, -90, growth: -5)])) }
  fields: List<(Field, Int, Int, Int)> = [
    (:facing, 10, 0, 360),
    (:repeats(0), 2, 1, 360),
    (:steps(1), 30, 0, 300),
    (:degrees(1), 90, 0, 360),
    (:extra_steps(1), 5, 0, 60),
  ]
  for (field, _, low, high) in fields {
    changed = tweaked(deck, field.set_to(wanted))
    for (other, first, _, _) in fields {
      expect other.number_in(changed)
        == if other == field { Int(wanted).clamp(low, high) } else { first }
    }
  }
}
