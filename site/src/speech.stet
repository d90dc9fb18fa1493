// What the tortoise says about its cards.
import ./deck { Deck, deck_of }
import ./escape { grown_to_escape }
import ./finder { Finding }
import ./limits { Refusal, max_cards, max_moves }
import ./moves { follow }
import ./recipe { Card, Recipe, Way }

type Remark = own | changed | copied | grows | shrinks | grows_and_shrinks | steady

// There's no finding if there's no line.
pub fn describe(deck: Deck, finding: read Finding?) -> Text {
  goes_backward = follow(deck).any(move => move.steps < 0)
  count = deck.card_count()
  warning = "When my steps go below zero, I walk backward."
  rest = if goes_backward {
    "It takes {count} cards. {warning}"
  } else {
    "It takes just {count} cards. Try changing a number."
  }

  match remark_on(deck, finding?.recipe) {
    :own if count == 1 => "This is your own 1 card. Add some more, and I'll follow them!"
    :own if goes_backward => "These are your own {count} cards! {warning}"
    :own => "These are your own {count} cards! I do just what they say."
    :changed if goes_backward => "New numbers, new trail! {warning}"
    :changed => "New numbers, new trail! I do just what the cards say."
    :copied =>
      "I can't find anything that repeats, so I'll copy your line. That takes {count} cards."
    :grows => "Your pattern grows each time! {rest}"
    :shrinks if goes_backward => "Your pattern shrinks! {rest}"
    :shrinks => "Your pattern shrinks each time! {rest}"
    :grows_and_shrinks => "Part of your pattern grows, and part shrinks! {rest}"
    :steady if finding is some(found) and grown_to_escape(found.recipe, found.start) is not none => "I found it! It takes just {count} cards, but they send me round and round. Can you help me escape?"
    :steady => "I found your pattern! {rest}"
  }
}

// Some card has this word on it, after a number that isn't 0.
spec fn says(recipe: Recipe, way: Way) -> Bool {
  any card in recipe.cards {
    card.stride()?.growth is some(growth) and growth.way == way and growth.steps > 0
  }
}

// The two differ only in their numbers and words, if at all.
spec fn is_arranged_like(deck: Deck, other: Deck) -> Bool {
  deck.slips.size == other.slips.size and every i, slip in deck.slips {
    slip.depth == other.slips[i].depth and slip.face.kind() == other.slips[i].face.kind()
  }
}

fn remark_on(deck: Deck, found: read Recipe?) -> Remark {
  claim (result == :own) == not (found is some(recipe) and is_arranged_like(deck, deck_of(recipe)))
  claim if found is some(recipe) {
    (result is :own | :changed) == (deck != deck_of(recipe))
      and (result == :copied) == (deck == deck_of(recipe) and recipe.repeats is none)
  }

  claim if found is some(recipe) and deck == deck_of(recipe) and recipe.repeats is not none {
    (result is :grows | :grows_and_shrinks) == says(recipe, :longer)
      and (result is :shrinks | :grows_and_shrinks) == says(recipe, :shorter)
  }

  recipe = found else return :own
  if deck.arrangement() != deck_of(recipe).arrangement() { return :own }
  if deck != deck_of(recipe) { return :changed }
  if recipe.repeats is none { return :copied }
  grows = recipe.cards.any(card => card.gain() > 0)
  shrinks = recipe.cards.any(card => card.gain() < 0)
  if grows and shrinks { return :grows_and_shrinks }
  if grows { :grows } else if shrinks { :shrinks } else { :steady }
}

pub fn explain(refusal: Refusal) -> Text {
  match refusal {
    :too_deep => "That's too many Repeats inside each other. I can only go two deep."
    :too_many_cards => "I can't add cards past {max_cards}. Take some away first."
    :too_many_moves =>
      "That's too far for me! I can't make more than {max_moves.with_commas()} moves."
  }
}

pub fn read_aloud(card: Card) -> Text {
  words = match card {
    :walk(stride) => "Walk {stride.steps}"
    :curve(stride, angle) => "Walk {stride.steps} curving {angle.degrees}° {angle.side.name}"
    :turn(angle) => "Turn {angle.degrees}° {angle.side.name}"
  }

  growth = card.stride()?.growth else return words
  "{words}, then {growth.steps} {growth.way.name} each time"
}
