// Draws patterns that move along by a little each time, and checks that the tortoise does too.
import math { tau }
import ./escape { grown_to_escape }
import ./finder { Finding, find_pattern }
import ./geometry { Point, paper }
import ./recipe { Recipe }
import ./shapes { centered, line_of, plot, through }
import ./speech { describe }
import ./trail { lay_trail }

fn finding_for(stroke: [Point]) -> Finding { find_pattern(line_of(centered(stroke))) }

// The way that one round of the cards moves the tortoise.
fn move_of(recipe: Recipe) -> Point {
  legs = lay_trail(Recipe { ..recipe, repeats: 1 }, Point {})
  legs[legs.size - 1].arc.end()
}

fn goes_round_and_round(finding: Finding) -> Bool {
  describe(finding.recipe, finding).contains("round and round")
    or grown_to_escape(finding.recipe, finding.start) is not none
}

fn expect_to_travel(finding: Finding, shift: Point, leeway: F64) {
  expect finding.recipe.repeats is not none and not finding.recipe.grows()
  expect not goes_round_and_round(finding)
  expect move_of(finding.recipe).distance_to(shift) <= leeway
  expect lay_trail(finding.recipe, finding.start).last() is some(leg)
    and not paper.holds(leg.arc.end())
}

test "a tight zigzag moves along, and off the paper" {
  finding = finding_for(through(List.filled_by(13, i => (7.0 * F64(i), -70.0 * F64(i % 2)))))
  expect finding.recipe.cards is [:walk(up), :turn(right), :walk(down), :turn(left)]
    and [up.steps - 70, down.steps - 70, right.signed() - 169, left.signed() + 169].all(
      miss => miss.abs() <= 2
    )
  expect_to_travel(finding, Point { x: 14.0 }, 2.0)
}

test "a spring moves along, and off the paper" {
  (from, way) = (F64(each(0, 90, 180, 270, 33)).to_radians(), each(1.0, -1.0))
  spring =
    plot(5.0, t => (10.0 * t / tau + 25.0 * (from + way * t).cos(), 25.0 * (from + way * t).sin()))
  expect_to_travel(finding_for(spring), Point { x: 10.0 }, 2.0)
}
