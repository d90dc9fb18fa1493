// Ways for a test to write a deck.
import random
import ./deck { Slip }
import ./recipe { Card, Repeats }
import ./shorthand { curve, turn, walk }

pub fn cards(moves: [Card]) -> List<Slip> {
  moves.map(card => Slip { face: :card(card), depth: 0 })
}

pub fn repeat(repeats: Repeats, held: [Slip]) -> List<Slip> {
  [Slip { face: :repeat(repeats), depth: 0 }]
    + held.map(slip => Slip { ..slip, depth: slip.depth + 1 })
}

pub fn nested_growth() -> List<Slip> {
  repeat(2, repeat(3, cards([walk(10, growth: 5), turn(90)])) + cards([walk(40, growth: 20)]))
}

// A plain model of the cards, in which a Repeat really holds them.
pub type Thing = card(Card) | repeat(Repeats, List<Thing>)

pub fn laid_out(things: [Thing]) -> List<Slip> {
  things.flat_map(thing => match thing {
    :card(card) => cards([card])
    :repeat(repeats, held) => repeat(repeats, laid_out(held))
  })
}

// Some cards at random, with Repeats up to two deep.
pub fn pile_of(seed: Int, depth: Int = 0) -> List<Thing> {
  var dice = random.new(seed), things = List<Thing>()
  for _ in 0..dice.below(5) {
    (steps, degrees, growth) = (dice.below(300), dice.below(721) - 360, dice.below(7) - 3)
    things.push(match dice.below(if depth < 2 { 5 } else { 3 }) {
      0 => :card(walk(steps, growth: growth))
      1 => :card(curve(steps, degrees, growth: growth))
      2 => :card(turn(degrees))
      else => :repeat(1 + dice.below(4), pile_of(dice.below(1_000_000), depth: depth + 1))
    })
  }

  things
}
