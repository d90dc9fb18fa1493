import ./finder { find_pattern }
import ./shapes { line_of }

test "the tortoise finds the pattern that each example was drawn from" {
  example = each(Example.all)
  (model, found) = (example.model(), find_pattern(line_of(example.stroke())).recipe)
  expect found.card_count() == model.card_count()
  expect found.cards.count(card => card.grows()) == model.cards.count(card => card.grows())
  expect found.cards.sum(card => card.angle()?.signed() else 0)
    == model.cards.sum(card => card.angle()?.signed() else 0)
}
