// What's on the paper: the child's line, what the tortoise made of it, and the cards as they are
// now.
import ./finder { Finding, find_pattern }
import ./line { Line }
import ./recipe { Recipe }
import ./trail { Leg, lay_trail }
import ./walker

pub data Scene { line: Frozen<Line>, finding: Frozen<Finding>, recipe: Recipe }

pub var scene: Scene? = none

// The trail is never stored, so it can't fall out of step with the cards.
pub live legs: List<Leg> = match @scene {
  some(shown) => lay_trail(shown.recipe, shown.finding.start)
  none => []
}

pub fn study(line: Line) {
  finding = find_pattern(line)
  @scene = Scene { line: Frozen.of(line), recipe: finding.recipe, finding: Frozen.of(finding) }
  walker.set_off()
}
