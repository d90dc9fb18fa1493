// Finds the rounds after which a line's walks come round again in size, as well as in shape. A
// reading's period goes by the shapes alone, so for small, small and big arches it's just one.
import ./half_steps { is_too_short_to_echo, without_half_steps }
import ./line { Piece }
import ./numbers { by_beat }
import ./reading { Reading, turns_come_round }
import ./walks { Walk, walks_in }

// A walk has come round again if it's within this many times its size in the round before.
pub const most_echo = 1.33

// It keeps its size if it stays within this. Walks that end half as long again as they began gain
// a fifth in half of the line, and measuring may hide some of that.
const most_wobble = 1.1

// The walks, dealt out into the beats of such a round. A beat has one walk from each time round,
// apart from half steps. `wobble` is the widest spread of sizes in any beat.
pub data Rhythm { walks: Frozen<List<Walk>>, beats: List<List<Walk>>, wobble: F64 }

// A small walk at an end may have been taken for a hook, so the whole line is tried too.
pub fn rhythms_in(reading: Reading) -> List<Rhythm> {
  rhythms = rhythms_along(reading.pieces)
  if reading.whole.size == reading.pieces.size { return rhythms }
  rhythms + rhythms_along(reading.whole)
}

// They're in order, from the shortest round up.
pub fn rhythms_along(pieces: [Piece]) -> List<Rhythm> {
  walks = Frozen.of(walks_in(pieces))
  var rhythms = List<Rhythm>()
  for period in 2..=pieces.size / 2 {
    if not turns_come_round(pieces, period) { continue }
    beats = by_beat(walks, period).map(beat => without_half_steps(beat, is_too_short_to_echo))
    if beats.all(echoes) {
      rhythms.push(Rhythm { walks, beats, wobble: beats.map(spread).max() else 1.0 })
    }
  }

  rhythms
}

// Whether some round is drawn twice or more, and every walk in it keeps its size.
pub fn repeats_its_sizes(rhythms: [Rhythm]) -> Bool {
  rhythms.any(rhythm => rhythm.wobble <= most_wobble and rhythm.beats.all(beat => beat.size >= 2))
}

// Whether each of the beat's walks is about as long as the one before.
fn echoes(beat: [Walk]) -> Bool {
  for i in 1..beat.size {
    if spread(beat[i - 1..=i]) > most_echo { return false }
  }

  true
}

// How many times as long the longest walk is as the shortest.
fn spread(walks: [Walk]) -> F64 {
  sizes = walks.map(walk => walk.steps())
  (sizes.max() else 1.0) / (sizes.min() else 1.0)
}
