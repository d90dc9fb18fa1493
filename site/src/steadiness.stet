// Has every reason why a line can't grow or shrink, and what follows from having one.
import ./changes { Change }
import ./guesses { Guess, is_among }
import ./homecoming { comes_home_once }
import ./line { Line }
import ./rhythms { Rhythm, repeats_its_sizes }
import ./ring { ring_lap }
import ./sameness { has_one_radius, lies_on_itself }

// The walks of such a line may still seem to grow. The first three reasons overrule that, so steady
// cards can fit. The last two only say that growing cards would be wrong, so the line is copied.
pub table Steadiness | overrules_growth: Bool {
  ring               | true
  lies_on_itself     | true
  drawn_alike        | true
  one_radius         | false
  comes_home_once    | false
}

// This is the first reason that holds, or none if the line may grow.
pub fn steadiness_of(line: Line, rhythms: [Rhythm]) -> Steadiness? {
  if ring_lap(line) is not none { return :ring }
  if lies_on_itself(line) { return :lies_on_itself }
  if repeats_its_sizes(rhythms) { return :drawn_alike }
  if has_one_radius(line) { return :one_radius }
  if comes_home_once(line) { return :comes_home_once }
  none
}

// Long and short have to be shown in any line.
pub fn changes_to_show(found: [Change], steadiness: Steadiness?) -> List<Change> {
  is_overruled = steadiness?.overrules_growth == true
  found.filter(change => change.kind == :long_and_short or not is_overruled)
}

pub fn guesses_allowed(take guesses: List<Guess>, steadiness: Steadiness?) -> List<Guess> {
  claim every guess in result { is_among(guess, old guesses) }
  claim if steadiness is not none { not result.any(guess => guess.recipe.grows()) }

  if steadiness is not none { guesses.retain(guess => not guess.recipe.grows()) }
  guesses
}
