// Finds the rounds after which a line's walks come round again in size, as well as in shape. A
// reading's period goes by the shapes alone, so for small, small and big arches it's just one.
import ./line { Piece }
import ./numbers { by_beat }
import ./reading { Reading, turns_come_round }

// A walk has come round again if it's within this many times its size in the round before.
const most_echo = 1.33

// It keeps its size if it stays within this. Walks that end half as long again as they began gain
// a fifth in half of the line, and measuring may hide some of that.
const most_wobble = 1.1

// Each beat has the positions of its pieces, one from each time round, apart from half steps.
data Round { pieces: Frozen<List<Piece>>, beats: List<List<Int>> }

// Whether some round is drawn twice or more, and every walk in it keeps its size. Then nothing
// grows, though every second or third walk may seem to.
pub fn repeats_its_sizes(reading: Reading) -> Bool {
  rounds_in(reading).any(round => round.wobble() <= most_wobble)
}

// A small walk at an end may have been taken for a hook, so the whole line is tried too.
fn rounds_in(reading: Reading) -> List<Round> {
  rounds = rounds_along(reading.pieces)
  if reading.whole.size == reading.pieces.size { return rounds }
  rounds + rounds_along(reading.whole)
}

// They're in order, from the shortest up.
fn rounds_along(pieces: List<Piece>) -> List<Round> {
  shared = Frozen.of(pieces)
  var rounds = List<Round>()
  for period in 2..=pieces.size / 2 {
    if not turns_come_round(pieces, period) { continue }
    beats = by_beat(List.filled_by(pieces.size, at => at), period).filter_map(beat => {
      echoing(pieces, beat)
    })

    if beats.size == period { rounds.push(Round { pieces: shared, beats }) }
  }

  rounds
}

// This is none unless each of the beat's pieces is about as long as the one before. One at an end
// of the line may be shorter, and is then left out. The beat still has to be seen twice, if only as
// a whole walk between two half steps.
fn echoing(pieces: [Piece], beat: [Int]) -> List<Int>? {
  last = beat.size - 1
  is_half_step = [(beat[0], beat[1]), (beat[last], beat[last - 1])].map(((at, next)) => {
    (at == 0 or at == pieces.size - 1) and most_echo * pieces[at].length() < pieces[next].length()
  })

  whole = beat[Int(is_half_step[0])..beat.size - Int(is_half_step[1])]
  if whole.size < 2 and beat.size == 2 { return none }
  for i in 1..whole.size {
    if spread(pieces, whole[i - 1..=i]) > most_echo { return none }
  }

  whole.list()
}

// How many times as long the longest piece of a beat is as its shortest.
fn spread(pieces: [Piece], beat: [Int]) -> F64 {
  lengths = beat.map(at => pieces[at].length())
  (lengths.max() else 1.0) / (lengths.min() else 1.0)
}

fn Round.wobble(self) -> F64 { @beats.map(beat => spread(@pieces, beat)).max() else 1.0 }
