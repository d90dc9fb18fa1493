// What's on the paper: the child's line, what the tortoise made of it, and the cards as they are
// now.
import extra/undo
import ./deck { deck_of }
import ./finder { Finding, find_pattern }
import ./line { Line }
import ./recipe { Recipe }
import ./trail { Leg, lay_trail }
import ./tweaks { Tweak, tweaked }
import ./walker

pub data Scene { line: Frozen<Line>, finding: Frozen<Finding>, recipe: Recipe }

// The part of a recipe that was changed.
type Part = facing | repeats | card(Size)

pub var scene: Scene? = none
pub var history = undo.History<Scene?>.new(max_steps: 50)

// Changes to the same card, one after another, are undone together.
var last_changed: Part? = none

// The trail is never stored, so it can't fall out of step with the cards.
pub live legs: List<Leg> = match @scene {
  some(shown) => lay_trail(deck_of(shown.recipe), shown.finding.start)
  none => []
}

pub fn study(line: Line) {
  finding = find_pattern(line)
  show(Scene { line: Frozen.of(line), recipe: finding.recipe, finding: Frozen.of(finding) })
}

pub fn clear() { show(none) }

fn show(take next: Scene?) {
  @history.record(@scene)
  @scene = next
  @last_changed = none
  walker.set_off()
}

// Swaps in other cards for the same line, and walks them from the start.
pub fn set_recipe(recipe: Recipe) { show(Scene { ..(@scene else return), recipe }) }

// The whole of the new trail is shown at once, so that it can be watched as a slider moves.
pub fn change(tweak: Tweak) {
  shown = @scene else return
  recipe = tweaked(shown.recipe, tweak)
  if recipe == shown.recipe { return }
  part: Part = match tweak {
    :facing(_) => :facing
    :repeats(_) => :repeats
    :card(index, _) => :card(index)
  }

  if @last_changed != part { @history.record(@scene) }
  @scene = Scene { ..shown, recipe }
  @last_changed = part
  walker.skip_to_end()
}

pub fn go_back() {
  if @history.undo(edit @scene) { settle() }
}

pub fn go_forward() {
  if @history.redo(edit @scene) { settle() }
}

fn settle() {
  @last_changed = none
  walker.skip_to_end()
}
