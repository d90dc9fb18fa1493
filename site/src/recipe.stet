// The instruction cards. Their types only hold whole numbers, so no card can say anything else.

// This is the distance between opposite corners of the paper.
pub const max_steps = 300
pub const max_growth = 60

// After 360 repeats the tortoise faces the way it began, whatever the cards say.
pub const max_repeats = 360

pub type Steps = Int where 0 <= it <= max_steps
pub type ExtraSteps = Int where 0 <= it <= max_growth
pub type Degrees = Int where 0 <= it <= 360
pub type Repeats = Int where 1 <= it <= max_repeats

pub type Side = left | right
pub data Angle { side: Side, degrees: Degrees }

pub type Way = longer | shorter
pub data Growth { way: Way, steps: ExtraSteps }

// How far a card walks the first time, and how that changes each time after.
pub data Stride { steps: Steps, growth: Growth? = none }

// A curve is a walk during which the tortoise turns evenly.
pub type Card = walk(Stride) | curve(Stride, Angle) | turn(Angle)

pub data Recipe {
  // This is a compass bearing, so 0 is up the page and 90 is to the right.
  facing: Degrees,
  cards: List<Card>,
  // A recipe that has no Repeat card is followed once.
  repeats: Repeats? = none,
}

// A positive number is a turn to the right.
pub fn Angle.from_signed(degrees: Int) -> Angle {
  require -360 <= degrees <= 360
  claim result.signed() == degrees

  Angle { side: if degrees < 0 { :left } else { :right }, degrees: degrees.abs() }
}

pub fn Angle.signed(self) -> Int {
  if @side == :right { @degrees } else { -@degrees }
}

pub fn Angle.flipped(self) -> Angle {
  Angle { ..self, side: if @side == :left { :right } else { :left } }
}

pub fn Growth.from_signed(steps: Int) -> Growth {
  require -max_growth <= steps <= max_growth
  claim result.signed() == steps

  Growth { way: if steps < 0 { :shorter } else { :longer }, steps: steps.abs() }
}

pub fn Growth.signed(self) -> Int {
  if @way == :longer { @steps } else { -@steps }
}

pub fn Growth.flipped(self) -> Growth {
  Growth { ..self, way: if @way == :longer { :shorter } else { :longer } }
}

// New growth is a tenth of the walk, which is enough to see.
pub fn Stride.with_growth_toggled(self) -> Stride {
  if @growth is not none { return Stride { steps: @steps } }
  Stride { steps: @steps, growth: Growth { way: :longer, steps: max(@steps / 10, 2) } }
}

pub fn Card.stride(self) -> Stride? {
  match self {
    :walk(stride) | :curve(stride, _) => stride
    :turn(_) => none
  }
}

pub fn Card.angle(self) -> Angle? {
  match self {
    :curve(_, angle) | :turn(angle) => angle
    :walk(_) => none
  }
}

// A card that doesn't walk is left as it is.
pub fn Card.with_stride(self, stride: Stride) -> Card {
  claim result.angle() == @angle()
  claim result.stride() == @stride().map(_ => stride)

  match self {
    :walk(_) => :walk(stride)
    :curve(_, angle) => :curve(stride, angle)
    :turn(_) => self
  }
}

pub fn Card.with_angle(self, angle: Angle) -> Card {
  claim result.stride() == @stride()
  claim result.angle() == @angle().map(_ => angle)

  match self {
    :walk(_) => self
    :curve(stride, _) => :curve(stride, angle)
    :turn(_) => :turn(angle)
  }
}

pub fn Card.grows(self) -> Bool { @stride()?.growth is not none }

// The steps that the card adds each round, which are below zero if it shrinks.
pub fn Card.gain(self) -> Int { @stride()?.growth?.signed() else 0 }

pub fn Recipe.grows(self) -> Bool {
  claim result == any card in @cards {
    match card {
      :walk(stride) | :curve(stride, _) => stride.growth is not none
      :turn(_) => false
    }
  }

  @cards.any(card => card.grows())
}

// Counts every card that the child sees, including the Start card and any Repeat card.
pub fn Recipe.card_count(self) -> Int {
  claim result == @cards.size + (if @repeats is none { 1 } else { 2 })

  repeat_cards = if @repeats is none { 0 } else { 1 }
  1 + repeat_cards + @cards.size
}

// The degrees to the right that the tortoise turns in one round.
pub fn Recipe.total_turn(self) -> Int { @cards.sum(card => card.angle()?.signed() else 0) }

pub fn Recipe.rounds(self) -> Repeats { @repeats else 1 }
