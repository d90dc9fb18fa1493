// The cards as they lie on the table. The tortoise only ever finds one Repeat round all the rest,
// which is a Recipe, but a deck may have Repeats anywhere.
import ./recipe { Card, Degrees, Recipe, Repeats }
import ./shorthand { curve, turn, walk }

pub const deepest = 2

pub type Face = card(Card) | repeat(Repeats)

// Any card but Start. `depth` is the number of Repeats round it, so a Repeat holds the cards below
// it, down to the next one that's no deeper than itself.
pub data Slip { face: Face, depth: Int }

pub data Deck { facing: Degrees, slips: List<Slip> = [] } where is_nested(slips)

// A card is only deeper than the one above if that's a Repeat, and Repeats go two deep.
pub fn is_nested(slips: [Slip]) -> Bool {
  for at, slip in slips {
    if not 0 <= slip.depth <= depth_above(slips, at) or slip.depth_below() > deepest {
      return false
    }
  }

  true
}

pub fn Slip.card(self) -> Card? {
  :card(card) = @face else return none
  card
}

pub fn Slip.is_repeat(self) -> Bool { @face is :repeat(_) }

// How deep the next card can be.
pub fn Slip.depth_below(self) -> Int {
  if @is_repeat() { @depth + 1 } else { @depth }
}

// How deep the card at this position can be.
pub fn depth_above(slips: [Slip], at: Size) -> Int {
  if at == 0 { 0 } else { slips[at - 1].depth_below() }
}

// The position after this card and any that it holds.
pub fn end_of(slips: [Slip], at: Size) -> Size {
  require at < slips.size
  claim at < result <= slips.size
  claim every held in at + 1..result { slips[held].depth > slips[at].depth }
  claim result == slips.size or slips[result].depth <= slips[at].depth

  var end = at + 1
  while end < slips.size and slips[end].depth > slips[at].depth { end += 1 }

  end
}

pub fn deck_of(recipe: Recipe) -> Deck {
  claim result.facing == recipe.facing
  claim result.slips == match recipe.repeats {
    none => recipe.cards.map(card => Slip { face: :card(card), depth: 0 })
    some(repeats) => [Slip { face: :repeat(repeats), depth: 0 }]
      + recipe.cards.map(card => Slip { face: :card(card), depth: 1 })
  }

  var slips = List<Slip>()
  if recipe.repeats is some(repeats) { slips.push(Slip { face: :repeat(repeats), depth: 0 }) }
  depth = slips.size
  for card in recipe.cards { slips.push(Slip { face: :card(card), depth }) }

  Deck { facing: recipe.facing, slips }
}

// Counts every card that the child sees, including the Start card and the Repeats.
pub fn Deck.card_count(self) -> Int { 1 + @slips.size }

// This is none unless there's no Repeat, or else just one that holds every other card.
pub fn Deck.as_recipe(self) -> Recipe? {
  claim if result is some(recipe) { deck_of(recipe) == self }

  cards = @slips.filter_map(slip => slip.card())
  repeats: Repeats? = if @slips.first()?.face is some(:repeat(repeats)) { repeats } else { none }
  recipe = Recipe { facing: @facing, cards, repeats }
  if deck_of(recipe) == self { recipe } else { none }
}

pub type Kind = walk | curve | turn | repeat

pub fn Face.kind(self) -> Kind {
  match self {
    :card(:walk(_)) => :walk
    :card(:curve(_, _)) => :curve
    :card(:turn(_)) => :turn
    :repeat(_) => :repeat
  }
}

// What a card says when it's added.
pub fn Kind.new_face(self) -> Face {
  match self {
    :walk => :card(walk(30))
    :curve => :card(curve(30, 90))
    :turn => :card(turn(90))
    :repeat => :repeat(2)
  }
}

// What's left of the cards without their numbers and words.
pub fn Deck.arrangement(self) -> List<(Kind, Int)> {
  @slips.map(slip => (slip.face.kind(), slip.depth))
}

// The Repeats are numbered from 1, and so are the other cards, to tell them apart by ear.
pub fn Deck.ordinal_of(self, at: Size) -> Int {
  @slips[..=at].count(slip => slip.is_repeat() == @slips[at].is_repeat())
}

pub fn Deck.name_of(self, at: Size) -> Text {
  ordinal = @ordinal_of(at)
  if @slips[at].is_repeat() {
    "Repeat {ordinal}"
  } else {
    "{@slips[at].face.kind().name} {ordinal}"
  }
}
