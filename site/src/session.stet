// What's on the paper: the child's line, what the tortoise made of it, and the cards as they are
// now.
import ./finder { Finding, find_pattern }
import ./line { Line }
import ./recipe { Card, Degrees, Recipe, Repeats }
import ./trail { Leg, lay_trail }
import ./walker

pub data Scene { line: Frozen<Line>, finding: Frozen<Finding>, recipe: Recipe }

pub var scene: Scene? = none

// The trail is never stored, so it can't fall out of step with the cards.
pub live legs: List<Leg> = match @scene {
  some(shown) => lay_trail(shown.recipe, shown.finding.start)
  none => []
}

pub fn study(line: Line) {
  finding = find_pattern(line)
  @scene = Scene { line: Frozen.of(line), recipe: finding.recipe, finding: Frozen.of(finding) }
  walker.set_off()
}

pub fn set_facing(facing: Degrees) { change(recipe => Recipe { ..recipe, facing }) }
pub fn set_repeats(repeats: Repeats) { change(recipe => Recipe { ..recipe, repeats }) }

pub fn set_card(index: Size, card: Card) {
  change(recipe => {
    var changed = recipe
    changed.cards[index] = card
    changed
  })
}

// The whole of the new trail is shown at once, so that it can be watched as a slider moves.
fn change(make_new: fn(Recipe) -> Recipe) {
  shown = @scene else return
  @scene = Scene { ..shown, recipe: make_new(shown.recipe) }
  walker.skip_to_end()
}
