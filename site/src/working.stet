// The tortoise's working out, in a form that can be shown.
import ./finder { Finding, doubt }
import ./geometry { chord_share, shortest_turn }
import ./guesses { Guess }
import ./line { swings }
import ./numbers { by_beat }
import ./recipe { Card }

// What the child drew each time round, and the card that stands for it.
pub data Rounded { card: Card, drawn: List<Int> }

// A walk or a curve is listed with its steps, and a turn with its degrees.
pub fn roundings(guess: Guess) -> List<Rounded> {
  cards = guess.recipe.cards
  bends = cards.filter(card => card is not :turn(_)).map(card => F64(card.angle()?.signed() else 0))
  chords = by_beat(guess.pieces.map(piece => piece.chord()), bends.size)
  swung = by_beat(swings(guess.pieces), bends.size)
  var rows = List<Rounded>(), beat = -1
  for card in cards {
    if card is not :turn(_) { beat += 1 }
    drawn = if card is :turn(angle) {
      expected = F64(angle.signed()) + (bends[beat] + bends[(beat + 1) % bends.size]) / 2.0
      swung[beat].map(swing => (F64(angle.signed()) + shortest_turn(swing - expected)).abs())
    } else {
      chords[beat].map(chord => chord / chord_share(bends[beat]))
    }

    rows.push(Rounded { card, drawn: drawn.map(number => number.round().to_int_clamped()) })
  }

  rows
}

// Different ways of cutting the line often come to the same cards, which only count once.
pub fn count_tried(finding: Finding) -> Int {
  Set.of(finding.guesses.map(guess => guess.recipe.cards)).size
}

// The winner, the shorter recipes that just missed, and one longer recipe that also fits. Each is
// the best of those with its number of cards.
pub fn shortlist(finding: Finding, size: Size) -> List<Guess> {
  counts = Set.of(finding.guesses.map(guess => guess.recipe.card_count())).keys().sorted()
  best = counts.filter_map(count => {
    finding.guesses.filter(guess => guess.recipe.card_count() == count).min_by(rank)
  })

  winner_at =
    best.find_where(guess => guess.fit.is_close()) else return best[..min(size, best.size)]
  fitting = best.filter(guess => guess.fit.is_close())
  listed = best[..winner_at] + fitting[..min(fitting.size, 2)]
  listed[max(listed.size - size, 0)..]
}

fn rank(guess: Guess) -> (Bool, Int) { (not guess.fit.is_close(), doubt(guess)) }
