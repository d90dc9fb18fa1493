// Draws a recipe as a hand would, with uneven steps, crooked turns and soft corners.
import random
import ./deck { deck_of }
import ./geometry { Arc, Bounds, Point, paper }
import ./moves { follow }
import ./recipe { Recipe }

// A roughness of 1 is about that of a careful child. The drawing is in the middle of the paper.
pub fn draw_by_hand(recipe: Recipe, roughness: F64, seed: Int) -> List<Point> {
  var dice = random.new(seed)
  var points: List<Point> = [Point {}]
  for move in follow(deck_of(recipe)) {
    if move.steps == 0 { continue }
    length = F64(move.steps) * (1.0 + 0.06 * roughness * dice.normal())
    bow = 7.0 * roughness * dice.normal()
    bearing = F64(move.bearing) + 3.0 * roughness * dice.normal() - bow / 2.0
    arc = Arc { start: points[points.size - 1], bearing, length, bend: F64(move.degrees) + bow }
    count = length.abs().ceil().to_int_clamped(1)
    for step in 1..=count { points.push(arc.at(F64(step) / F64(count))) }
  }

  shaky =
    points.map(point => point + Point { x: dice.normal(), y: dice.normal() } * (0.4 * roughness))
  shift = paper.middle() - Bounds.around(shaky).middle()
  soften(shaky).map(point => point + shift)
}

fn soften(points: [Point]) -> List<Point> {
  List.filled_by(points.size, i => {
    nearby = points[max(i - 2, 0)..min(i + 3, points.size)]
    var total = Point {}
    for point in nearby { total = total + point }

    total / F64(nearby.size)
  })
}
