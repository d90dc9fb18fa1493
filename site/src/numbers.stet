// Averages, trends and rounding for the wobbly numbers that come from a hand.
import ./geometry { shortest_turn }

pub fn mean(values: [F64]) -> F64 { values.sum() / F64(max(values.size, 1)) }

// An average that knows that 179 to the right is next to 179 to the left.
pub fn mean_turn(turns: [F64]) -> F64 {
  first = turns.first() else return 0.0
  shortest_turn(first + mean(turns.map(turn => shortest_turn(turn - first))))
}

// How much each value adds to the one before, along the straight line that's closest to them all.
pub fn trend(values: [F64]) -> F64 {
  if values.size < 2 { return 0.0 }
  middle = F64(values.size - 1) / 2.0
  var rise = 0.0, spread = 0.0
  for i, value in values {
    rise += (F64(i) - middle) * value
    spread += (F64(i) - middle) * (F64(i) - middle)
  }

  rise / spread
}

// A beat is a piece's place in its round. This deals the values out, into a list for each beat.
pub fn by_beat<T: Copy>(values: [T], period: Int) -> List<List<T>> {
  List.filled_by(period, beat => {
    List.filled_by((values.size - beat).ceil_div(period), round => values[beat + round * period])
  })
}

// Gives values of a similar size the same size, and keeps their signs. Zeros are left alone. A
// group reaches from its smallest member up to `limit` of that member.
pub fn round_together(values: [F64], limit: fn(F64) -> F64) -> List<F64> {
  var groups = List<List<F64>>()
  for size in values
      .map(value => value.abs())
      .filter(size => size > 0.0)
      .sorted_by(size => size.ordered_bits()) {
    if groups.last() is some(group) and size <= limit(group[0]) {
      groups[groups.size - 1].push(size)
    } else {
      groups.push([size])
    }
  }

  values.map(
    value => mean(groups.first_where(group => group.has(value.abs())) else []).copysign(value)
  )
}

// These are the turns of the stars and shapes that a child is likely to mean, each with how many
// degrees off it a hand may be.
const favorite_turns = [
  (0.0, 9.0), (90.0, 13.0), (180.0, 10.0), (120.0, 7.0), (144.0, 8.0), (72.0, 6.0), (60.0, 8.0),
  (45.0, 4.0), (135.0, 2.0), (36.0, 2.0), (30.0, 2.0),
]

// Moves a turn to a favorite one, if it's near enough.
pub fn favorite_turn(degrees: F64) -> F64 {
  short = shortest_turn(degrees)
  (favorite, _) = favorite_turns.first_where(((turn, pull)) => (short.abs() - turn).abs() <= pull)
    else return degrees
  (degrees - short + favorite.copysign(short)).round()
}

// Rounds to a right angle or a straight one if that's near, and otherwise to five degrees.
pub fn tidy_angle(degrees: F64) -> F64 {
  square = (degrees / 90.0).round() * 90.0
  if square != 0.0 and (degrees - square).abs() <= 15.0 {
    square
  } else {
    (degrees / 5.0).round() * 5.0
  }
}
