// The stairs, stars, arches and so on that whole kinds of drawing are made of.
import ./line { Line }
import ./recipe { Degrees }
import ./shapes { Side, line_of, traced }

pub type Motif =
  | square
  | oblong
  | triangle
  | star
  | stairs
  | risers
  | zigzag
  | towers
  | spiral
  | coil
  | arches
  | scallops
  | petals
  | waves
  | bumps
  | loops

// One round of it, in a size. Some have another walk, whose length doesn't depend on that.
pub fn Motif.sides(self, length: F64, other: F64) -> List<Side> {
  match self {
    :square => [Side { length, turn: 90.0 }]
    :oblong => [Side { length, turn: 90.0 }, Side { length: other, turn: 90.0 }]
    :triangle => [Side { length, turn: -120.0 }]
    :star => [Side { length, turn: 144.0 }]
    :stairs => [Side { length, turn: -90.0 }, Side { length, turn: 90.0 }]
    :risers => [Side { length: other, turn: -90.0 }, Side { length, turn: 90.0 }]
    :zigzag => [Side { length, turn: 130.0 }, Side { length, turn: -130.0 }]
    :towers => [90.0, -90.0].flat_map(turn => [Side { length, turn }, Side { length: other, turn }])
    :spiral => [Side { length, bend: 90.0 }]
    :coil => [Side { length, bend: -180.0 }]
    :arches => [Side { length, bend: 180.0, turn: 180.0 }]
    :scallops => [Side { length, bend: 120.0, turn: -120.0 }]
    :petals => [Side { length, bend: 200.0, turn: -140.0 }]
    :waves => [Side { length, bend: 160.0 }, Side { length, bend: -160.0 }]
    :bumps => [Side { length, bend: 180.0, turn: -90.0 }, Side { length: other, turn: -90.0 }]
    :loops => [Side { length: 2.0 * length, bend: -180.0 }, Side { length: other, bend: -180.0 }]
  }
}

// A round in which just the walks that depend on its size have any length.
pub fn Motif.beats(self) -> List<Side> { @sides(1.0, 0.0) }

// Curves may be told in other parts than they were drawn in, and have their bends rounded.
pub fn Motif.is_curved(self) -> Bool { @beats().any(side => side.bend != 0.0) }

pub type End = clean | hook | half_step

// `next` is the side that would have come after these.
pub fn End.after(self, take sides: List<Side>, next: Side) -> List<Side> {
  match self {
    :clean => {}
    :half_step => sides.push(Side { length: next.length / 2.0, bend: next.bend / 2.0 })
    :hook => {
      sides[sides.size - 1].turn = -110.0
      sides.push(Side { length: 8.0 })
    }
  }

  sides
}

type Resizable = Motif where it is not (:scallops | :loops)
type Length = Int where 25 <= it <= 70

// The longest walk, as a percentage of the shortest.
pub type Contrast = Int where 150 <= it <= 200

// A motif that's drawn in a different size from round to round.
pub data Figure {
  motif: Resizable,
  shortest: Length,
  other: Length,
  slant: Degrees,
  end: End,
  is_reversed: Bool,
}

// `length` gives the size of each round.
pub fn Figure.line(self, rounds: Int, length: fn(Int) -> F64) -> Line {
  drawn = List.filled_by(rounds + 1, round => @motif.sides(length(round), F64(@other)))
  sides = @end.after(drawn[..rounds].flat_map(round => round), drawn[rounds][0])
  stroke = traced(sides, F64(@slant))
  line_of(if @is_reversed { stroke.reversed() } else { stroke })
}
