// The numbers on the cards that a child can set. Each has a dial.
import ./deck { Deck }
import ./recipe { max_growth, max_repeats, max_steps }
import ./tweaks { Tweak }

// All but the Start card's have their card's position.
pub type Field = facing | repeats(Size) | steps(Size) | degrees(Size) | extra_steps(Size)

// The lowest and the highest number that it can have.
pub fn Field.limits(self) -> (Size, Size) {
  match self {
    :facing | :degrees(_) => (0, 360)
    :repeats(_) => (1, max_repeats)
    :steps(_) => (0, max_steps)
    :extra_steps(_) => (0, max_growth)
  }
}

// This is none if the card has no such number.
pub fn Field.number_in(self, deck: Deck) -> Int? {
  match self {
    :facing => deck.facing
    :repeats(at) => if deck.slips[at].face is :repeat(repeats) { repeats } else { none }
    :steps(at) => (try deck.slips[at].card()?.stride()).steps
    :degrees(at) => (try deck.slips[at].card()?.angle()).degrees
    :extra_steps(at) => (try deck.slips[at].card()?.stride()?.growth).steps
  }
}

// The tweak that gives it this number, or else the nearest limit.
pub fn Field.set_to(self, wanted: Int) -> Tweak {
  (low, high) = @limits()
  number = wanted.clamp(low, high)
  match self {
    :facing => :facing(number)
    :repeats(at) => :repeats(at, number)
    :steps(at) => :card(at, :steps(number))
    :degrees(at) => :card(at, :degrees(number))
    :extra_steps(at) => :card(at, :extra_steps(number))
  }
}
