// How much a child may build.
import ./deck { Deck }
import ./moves { follow, move_count }

pub const max_cards = 60
pub const max_moves = 18_000

pub type Refusal = too_deep | too_many_cards | too_many_moves

// The page only ever holds one of these, so it can always draw the whole trail.
pub type Allowed = Deck where move_count(it) <= max_moves

pub fn allowed(take deck: Deck) -> Allowed {
  claim fails == (follow(deck).size > 18_000)
  claim if succeeds { result == deck }

  if move_count(deck) > max_moves { fail Refusal.too_many_moves }
  deck
}
