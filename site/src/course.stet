// Tells whether a line is closed or travels, and holds a recipe to that. A fit forgives each walk a
// little, and that's enough to open a triangle, or to bring a zigzag to a stop.
import ./deck { deck_of }
import ./fit { Flaw }
import ./geometry { Point }
import ./laps { Outline, keeps_near, outline_of }
import ./line { Line }
import ./recipe { Recipe, Repeats }
import ./ring { ring_lap }
import ./trail { lay_trail, most_gap, way_moved }
import ./travel { Travel, travel_of }

// A round may miss its aim by this share of the way, or by this many steps if that's more.
const most_off_aim = 0.15
const least_leeway = 1.5

// At this many steps a round, the tortoise escapes from anywhere on the paper.
const least_move = 2.0

// A line is closed if it's a ring, whose lap has so many steps, or if it does laps of one outline.
pub type Course = open | ring(lap: F64) | laps(Outline) | travelling(Travel)

pub fn course_of(line: Line) -> Course {
  claim (result is :ring(_)) == (ring_lap(line) is not none)
  claim (result is :ring(_) | :laps(_))
    == (ring_lap(line) is not none or (outline_of(line) is not none and travel_of(line) is none))
  claim (result is :travelling(_)) == (travel_of(line) is not none and ring_lap(line) is none)

  if ring_lap(line) is some(lap) {
    return :ring(F64(lap) + line.at(lap).distance_to(line.at(0)))
  }

  if travel_of(line) is some(travel) { return :travelling(travel) }
  :laps(outline_of(line) else return :open)
}

// The steps in a lap, if the line is closed.
fn Course.lap(self) -> F64? {
  match self {
    :ring(lap) => lap
    :laps(outline) => outline.lap
    :open | :travelling(_) => none
  }
}

fn Course.laps_change_size(self) -> Bool { self is :laps(outline) and outline.changes_size }

// The steps in a lap, unless the laps change in size.
pub fn Course.steady_lap(self) -> F64? {
  if @laps_change_size() { none } else { @lap() }
}

// The course of a line in which a walk plainly grows or shrinks. If its laps do too, it's a spiral,
// and doesn't go round one outline, however near it keeps to the first.
pub fn Course.if_growing(self) -> Course {
  if @laps_change_size() { :open } else { self }
}

// The rounds after which the tortoise has to face the way it set off, if the child drew
// `round_steps` for each. It's none if it needn't, or if a round is much more than a lap.
pub fn Course.rounds_in_lap(self, round_steps: F64) -> Repeats? {
  if self is :travelling(_) { return 1 }
  lap = try @lap()
  if lap < 0.75 * round_steps { return none }
  Repeats.of(try (lap / round_steps).round().to_int())
}

// The way that a round has to move the tortoise, if the child drew `round_steps` for each.
pub fn Course.aim(self, round_steps: F64) -> Point {
  :travelling(travel) = self else return Point {}
  travel.shift * (round_steps / F64(travel.round))
}

// This is none if the recipe keeps to the course. Its Repeat card counts the rounds that were
// drawn.
pub fn Course.flaw_in(self, recipe: Recipe, start: Point, round_steps: F64) -> Flaw? {
  claim if result is none and self is :travelling(travel) {
    moves_on(recipe, @aim(round_steps)) or (travel.changes_size and recipe.grows())
  }

  claim if result is none and self is :ring(_) | :laps(_) {
    not recipe.grows() and @rounds_in_lap(round_steps) is some(rounds) and closes(recipe, rounds)
  }

  claim if result is none and self is :laps(outline) {
    @rounds_in_lap(round_steps) is some(rounds)
      and every point in lap_points(recipe, start, rounds) {
        any drawn in outline.points { drawn.distance_to(point) <= outline.leeway - 0.5 }
      }
  }

  match self {
    :open => none
    // A round that grows isn't just moved on, and its middle doesn't go the way that its end does.
    :travelling(travel) if travel.changes_size and recipe.grows() => none
    :travelling(_) => if moves_on(recipe, @aim(round_steps)) { none } else { :standstill }
    :ring(_) | :laps(_) => {
      rounds = @rounds_in_lap(round_steps) else return :gap
      if not closes(recipe, rounds) { return :gap }
      :laps(outline) = self else return none

      // Both are only known at every step, which can hide half a step between them.
      if keeps_near(lap_points(recipe, start, rounds), outline.points, outline.leeway - 0.5) {
        none
      } else {
        :drift
      }
    }
  }
}

// Each round leaves the tortoise facing the same way, and on average moves it about as `aim` does.
pub fn moves_on(recipe: Recipe, aim: Point) -> Bool {
  claim if result {
    recipe.total_turn() % 360 == 0
      and (way_moved(recipe, recipe.rounds()) / F64(recipe.rounds())).distance_to(Point {}) >= 2.0
  }

  moved = way_moved(recipe, recipe.rounds()) / F64(recipe.rounds())
  recipe.total_turn() % 360 == 0
    and moved.distance_to(Point {}) >= least_move
    and moved.distance_to(aim) <= max(least_leeway, most_off_aim * aim.distance_to(Point {}))
}

// After so many rounds the tortoise is back where it set off, and faces the same way. If no whole
// number of degrees in a round would do that, the nearest will do.
pub fn closes(recipe: Recipe, rounds: Repeats) -> Bool {
  claim if result {
    2 * min(
      (rounds * recipe.total_turn()).floor_mod(360),
      (-rounds * recipe.total_turn()).floor_mod(360),
    ) <= rounds
  }

  claim if result and (rounds * recipe.total_turn()) % 360 == 0 {
    way_moved(recipe, rounds).distance_to(Point {}) <= 1.0
  }

  overturned = (rounds * recipe.total_turn() + 180).floor_mod(360) - 180
  if recipe.grows() or 2 * overturned.abs() > rounds { return false }
  overturned != 0 or way_moved(recipe, rounds).distance_to(Point {}) <= most_gap
}

// A point for each step of the tortoise's first lap.
fn lap_points(recipe: Recipe, start: Point, rounds: Repeats) -> List<Point> {
  lay_trail(deck_of(Recipe { ..recipe, repeats: rounds }), start).flat_map(leg => {
    List.filled_by(leg.move.steps, step => leg.arc.at(F64(step + 1) / F64(leg.move.steps)))
  })
}
