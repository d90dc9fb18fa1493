// Finds the rounds after which a line's walks come round again in size, as well as in shape. A
// reading's period goes by the shapes alone, so for small, small and big arches it's just one.
import ./geometry { Arc, shortest_turn }
import ./line { Piece }
import ./numbers { by_beat }
import ./reading { Reading, turns_come_round }

// A walk has come round again if it's within this many times its size in the round before.
const most_echo = 1.33

// It keeps its size if it stays within this. Walks that end half as long again as they began gain
// a fifth in half of the line, and measuring may hide some of that.
const most_wobble = 1.1

// Rounds are as steady as each other if their wobbles are within about this.
const wobble_step = 0.05

// Two pieces may differ by this many steps just from where they were cut.
const most_miscut = 2.5

// A piece with a kink of this many degrees is really two walks.
const most_kink = 30.0

// Two straight walks may be shown as one curve if they meet at a turn of under this many degrees,
// as a wall and a roof do. So they're only held apart from straight walks, and all but at the
// limit.
const least_sharp = 55.0
const least_blunt_contrast = 1.46

// A curve flows into the next if both bend the same way by this many degrees, and it turns by less
// than twice that between them.
const least_flow = 22.0

// A piece is a true arc if its gap is at most this share of its length.
const most_gap = 0.003

// Two pieces face the same way if they're within this many degrees.
const most_askew = 25.0

// A round is in a row if it's moved on by this many steps.
const least_shift = 20.0

// A rhythm is the line dealt out into the beats of such a round.
// Each beat has the positions of its pieces, one from each time round, apart from half steps.
data Rhythm { pieces: Frozen<List<Piece>>, beats: List<List<Int>> }

// Whether some round is drawn twice or more, and every walk in it keeps its size. Then nothing
// grows, though every second or third walk may seem to.
pub fn repeats_its_sizes(reading: Reading) -> Bool {
  rhythms_in(reading).any(rhythm => {
    rhythm.wobble() <= most_wobble and rhythm.beats.all(beat => beat.size >= 2)
  })
}

// For each two walks of a round, of which one is `least` times as long as the other every time,
// this has their pieces, long and short in turn. It goes by the steadiest round that has any, since
// a shorter one may mix two sizes in a beat.
pub fn longs_and_shorts(reading: Reading, least: F64) -> List<List<Piece>> {
  for rhythm in rhythms_in(reading).sorted_by(it => (it.wobble() / wobble_step).to_int_clamped()) {
    found = rhythm.contrasts(least)
    if not found.is_empty() { return found }
  }

  []
}

// A small walk at an end may have been taken for a hook, so the whole line is tried too.
fn rhythms_in(reading: Reading) -> List<Rhythm> {
  rhythms = rhythms_along(reading.pieces)
  if reading.whole.size == reading.pieces.size { return rhythms }
  rhythms + rhythms_along(reading.whole)
}

// They're in order, from the shortest up.
fn rhythms_along(pieces: List<Piece>) -> List<Rhythm> {
  shared = Frozen.of(pieces)
  var rhythms = List<Rhythm>()
  for period in 2..=pieces.size / 2 {
    if not turns_come_round(pieces, period) { continue }
    beats = by_beat(List.filled_by(pieces.size, at => at), period)
      .filter_map(beat => { echoing(pieces, beat) })

    if beats.size == period { rhythms.push(Rhythm { pieces: shared, beats }) }
  }

  rhythms
}

// This is none unless each of the beat's pieces is about as long as the one before. One at an end
// of the line may be shorter, and is then left out.
fn echoing(pieces: [Piece], beat: [Int]) -> List<Int>? {
  last = beat.size - 1
  is_half_step = [(beat[0], beat[1]), (beat[last], beat[last - 1])].map(((at, next)) => {
    (at == 0 or at == pieces.size - 1) and most_echo * pieces[at].length() < pieces[next].length()
  })

  whole = beat[Int(is_half_step[0])..beat.size - Int(is_half_step[1])]
  for i in 1..whole.size {
    if spread(pieces, whole[i - 1..=i]) > most_echo { return none }
  }

  whole.list()
}

// How many times as long the longest piece of a beat is as its shortest.
fn spread(pieces: [Piece], beat: [Int]) -> F64 {
  lengths = beat.map(at => pieces[at].length())
  (lengths.max() else 1.0) / (lengths.min() else 1.0)
}

fn Rhythm.wobble(self) -> F64 { @beats.map(beat => spread(@pieces, beat)).max() else 1.0 }

fn Rhythm.contrasts(self, least: F64) -> List<List<Piece>> {
  // Each beat's shape is judged from a piece that isn't at an end of the line.
  beats = @beats.filter(beat => beat.size >= 2).map(beat => (beat, beat[Int(beat[0] == 0)]))
  are_arcs = @pieces[1..@pieces.size - 1].all(piece => piece.gap <= most_gap * piece.length())
  var found = List<List<Piece>>()
  for (longs, long_at) in beats {
    for (shorts, short_at) in beats {
      if not @is_always_longer(longs, shorts, least) { continue }
      if max(@pieces[long_at].kink, @pieces[short_at].kink) > most_kink { continue }
      if not (are_arcs or @can_compare(long_at, short_at)) { continue }
      if @has_blunt_corner(long_at) or @has_blunt_corner(short_at) {
        are_straight = is_straight(@pieces[long_at].arc) and is_straight(@pieces[short_at].arc)
        if not (are_straight and @is_always_longer(longs, shorts, least_blunt_contrast)) {
          continue
        }
      }

      found.push(List.filled_by(2 * min(longs.size, shorts.size), i => {
        @pieces[if i % 2 == 0 { longs[i / 2] } else { shorts[i / 2] }]
      }))
    }
  }

  found
}

fn Rhythm.is_always_longer(self, longs: [Int], shorts: [Int], least: F64) -> Bool {
  for i in 0..min(longs.size, shorts.size) {
    short = @pieces[shorts[i]].length()
    if @pieces[longs[i]].length() < max(least * short, short + most_miscut) { return false }
  }

  true
}

// A flowing curve could have been cut anywhere, so the top of a loop isn't a shorter walk than its
// side. It can only be compared with the top of another loop in the same row.
fn Rhythm.can_compare(self, one: Int, other: Int) -> Bool {
  is_flowing =
    [one - 1, one, other - 1, other].any(at => { flows_into(@pieces[at].arc, @pieces[at + 1].arc) })

  (first, next) = (@pieces[1].arc, @pieces[1 + @beats.size].arc)
  is_in_row = face_alike(first, next) and first.start.distance_to(next.start) >= least_shift
  not is_flowing or (is_in_row and face_alike(@pieces[one].arc, @pieces[other].arc))
}

fn flows_into(one: Arc, next: Arc) -> Bool {
  (min(one.bend, next.bend) >= least_flow or max(one.bend, next.bend) <= -least_flow)
    and shortest_turn(next.bearing - one.end_bearing()).abs() < 2.0 * least_flow
}

fn Rhythm.has_blunt_corner(self, at: Int) -> Bool {
  [at - 1, at].any(first => {
    (one, next) = (@pieces[first].arc, @pieces[first + 1].arc)
    turn = shortest_turn(next.chord_bearing() - one.chord_bearing())
    is_straight(one) and is_straight(next) and turn.abs() < least_sharp
  })
}

fn is_straight(arc: Arc) -> Bool { arc.bend.abs() < least_flow }

fn face_alike(one: Arc, other: Arc) -> Bool {
  shortest_turn(one.chord_bearing() - other.chord_bearing()).abs() <= most_askew
}
