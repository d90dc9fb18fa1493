// A closed line may begin and end partway through a walk, and then has too few whole ones to show
// its round twice. So it's cut as if it went on at both ends, just as it does in its other laps.
import ./course { Course }
import ./cuts { least_corner, sharp_corners }
import ./geometry { shortest_turn }
import ./line { Line, Piece, corner_blur }

// The part of the line that the child drew is between `from` and `to`.
pub data Finished { line: Line, from: Int, to: Int }

pub fn finished_off(line: Line, course: Course) -> Finished {
  as_drawn = Finished { line, from: 0, to: line.length() }
  lap = course.steady_lap() else return as_drawn
  if course is :ring(_) and not begins_along_a_side(line, lap) { return as_drawn }
  begun_earlier = line.reversed().with_another_lap(lap).reversed()

  // A walk that's only just touched wasn't drawn.
  Finished {
    line: begun_earlier.with_another_lap(lap),
    from: begun_earlier.length() - line.length() + corner_blur,
    to: begun_earlier.length() - corner_blur,
  }
}

// Any other ring is whole already, or has so few walks that finishing one would count it twice.
fn begins_along_a_side(ring: Line, lap: F64) -> Bool {
  (setting_off, coming_back) = (
    ring.bearing_at(0, corner_blur),
    ring.bearing_at(min(lap.to_int_clamped(), ring.length()) - corner_blur, corner_blur),
  )
  sharp_corners(ring).size >= 3 and shortest_turn(setting_off - coming_back).abs() < least_corner
}

// The pieces that the child drew at least some of.
pub fn Finished.cut_at(self, cuts: [Int]) -> List<Piece> {
  @line.cut_at(cuts).filter(piece => piece.to() > @from and piece.from < @to)
}
