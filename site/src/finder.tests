import ./deck { deck_of }
import ./findings { recipe_for }
import ./fit { Fit }
import ./geometry { paper }
import ./hand { draw_by_hand }
import ./recipe { Angle, Card, Degrees }
import ./rounding { Hunch }
import ./shapes {
  Side, circle, flourish, line_of, loops, on_grid, spiral, stairs, star, through, traced, waves,
}
import ./shorthand { curve, turn, walk }
import ./trail { lay_trail }

test "a staircase is one stair, three times as often as it was drawn" {
  cards = [walk(30), turn(-90), walk(20), turn(90)]
  expect recipe_for(stairs()) == Recipe { facing: 90, cards, repeats: 12 }
}

test "stairs that are one square high keep their corners" {
  expect recipe_for(on_grid("R30 U10 ".repeat(5))).cards
    == [walk(30), turn(-90), walk(10), turn(90)]
}

type Tread = Int where 15 <= it <= 40
type Walks = Int where 4 <= it <= 16

test "the winner repeats as often as the child did, and the tortoise goes on off the paper" (
  tread: Tread,
  riser: Tread,
  walks: Walks,
  slant: Degrees,
) {
  set_time_limit(120s)
  sides = List.filled_by(walks, i => Side {
    length: F64([tread, riser][i % 2]),
    turn: [-90.0, 90.0][i % 2],
  })

  finding = find_pattern(line_of(traced(sides, F64(slant))))
  drawn = (walks + 1) / 2
  expect finding.winner?.recipe.repeats == drawn and finding.recipe.rounds() >= 3 * drawn
  expect lay_trail(deck_of(finding.recipe), finding.start).last() is some(leg)
    and not paper.holds(leg.arc.end())
}

test "a zigzag right across the paper is one zig and one zag" {
  sides = List.filled_by(124, i => Side { length: 20.0, turn: [170.0, -170.0][i % 2] })
  expect recipe_for(traced(sides, 5.0)).cards == [walk(20), turn(170), walk(20), turn(-170)]
}

test "a star is a walk and a turn of 144 degrees, for three whole laps" {
  expect recipe_for(star()) == Recipe { facing: 90, cards: [walk(114), turn(144)], repeats: 15 }
}

test "a square spiral grows, and shrinks if it's drawn from the outside" {
  stroke = through([
    (120.0, 90.0), (130.0, 90.0), (130.0, 110.0), (100.0, 110.0), (100.0, 70.0), (150.0, 70.0),
    (150.0, 130.0),
  ])
  expect recipe_for(stroke).cards == [walk(10, growth: 10), turn(90)]
  expect recipe_for(stroke.reversed()).cards == [walk(60, growth: -10), turn(-90)]
}

test "a spiral that gains one step each time still takes the tortoise off the paper" {
  sides = List.filled_by(15, i => Side { length: F64(20 + i), turn: 120.0 })
  finding = find_pattern(line_of(traced(sides).map(point => point + paper.middle())))
  expect finding.recipe.cards == [walk(20, growth: 1), turn(120)]
  expect lay_trail(deck_of(finding.recipe), finding.start).last() is some(leg)
    and not paper.holds(leg.arc.end())
}

test "towers that gain a square each time grow" {
  stroke = on_grid("U30 R20 D30 R20 U40 R20 D40 R20 U50 R20 D50 R20 U60 R20 D60 R20")
  (side, across) = (walk(30, growth: 10), walk(20))
  expect recipe_for(stroke).cards
    == [side, turn(90), across, turn(90), side, turn(-90), across, turn(-90)]
}

test "three stairs that gain a square each time grow" {
  expect recipe_for(on_grid("R30 U30 R40 U40 R50 U50")).cards
    == [walk(30, growth: 10), turn(-90), walk(30, growth: 10), turn(90)]
}

test "a square spiral that changes slowly isn't taken for a square" {
  expect recipe_for(on_grid("U140 R130 D120 L110 U100 R90")).cards
    == [walk(140, growth: -10), turn(90)]
  expect recipe_for(on_grid("U80 R85 D90 L95 U100 R105 D110 L115 U120 R125")).cards
    == [walk(80, growth: 5), turn(90)]
}

test "growth at the very limit is found, though it's only drawn three times" {
  expect recipe_for(on_grid("U40 R50 D60")).cards == [walk(40, growth: 10), turn(90)]
  expect recipe_for(on_grid("U60 R50 D40")).cards == [walk(60, growth: -10), turn(90)]
}

test "the way down a tower grows with the way up, though it's only drawn twice" {
  cards = recipe_for(on_grid("U60 R20 D60 R20 U50 R20 D50 R20 U40")).cards
  expect cards.filter_map(card => card.stride()?.growth?.signed()) == [-10, -10]
}

test "ups and downs that are each drawn twice can grow together" {
  expect recipe_for(on_grid("U30 R20 D40 R20 U50 R20 D60 R20")).cards
      .filter(card => card is :walk(_))
    == [walk(30, growth: 20), walk(20), walk(40, growth: 20), walk(20)]
}

test "a walk that grows doesn't share its card with one that doesn't" {
  expect recipe_for(on_grid("U30 R50 D40 L50 U50 R50 D60 L50 U70")).cards
    == [walk(30, growth: 10), turn(90), walk(50), turn(90)]
}

test "half a step neither hides growth nor passes for it" {
  expect recipe_for(on_grid("U40 R50 D60 L35")).cards == [walk(40, growth: 10), turn(90)]
  cards = recipe_for(on_grid("R25 U44 R51 U34 R51 U25 R51")).cards
  expect cards.filter_map(card => card.stride()?.growth?.way) == [:shorter]
  expect recipe_for(on_grid("U20 R36 D40 L41 U44 R45")).cards == [walk(41), turn(90)]
}

test "a slanted walk isn't clipped, which would show too little growth" {
  lengths = [59.0, 34.0, 59.0, 42.5, 59.0, 51.0, 29.5]
  stairs = List.filled_by(7, i => Side { length: lengths[i], turn: [-90.0, 90.0][i % 2] })
  cards = recipe_for(traced(stairs, slant: 27.0).reversed()).cards
  expect cards.filter_map(card => card.stride()?.growth?.signed()) is [-9 | -8]
}

test "a spiral's first walk isn't cut in half" {
  sides = List.filled_by(6, i => Side { length: F64(25 + 10 * i), turn: -103.0 })
  expect recipe_for(traced(sides, slant: 30.0)).cards is [:walk(stride), _]
    and stride.growth?.signed() == 10
}

test "the start of a curve isn't left out along with a hook" {
  arches = traced(
    [
      Side { length: 27.0, bend: 180.0, turn: 180.0 },
      Side { length: 34.965, bend: 180.0, turn: 180.0 },
      Side { length: 42.93, bend: 180.0, turn: -110.0 },
      Side { length: 8.0 },
    ],
    slant: 17.0,
  )
  expect recipe_for(arches.reversed()).cards[0].stride()?.growth?.way == :shorter
}

test "growth that's too fast for a card is copied, and isn't shown as steady" {
  expect recipe_for(on_grid("U140 R205 D270")).repeats is none
}

test "uneven stairs and an uneven square are steady" {
  expect recipe_for(on_grid("R27 U33 R33 U28 R29 U32 R31 U27")).cards
    == [walk(30), turn(-90), walk(30), turn(90)]
  expect recipe_for(on_grid("U76 R84 D80 L80")).cards == [walk(80), turn(90)]
}

test "a round spiral is one curve that grows" {
  // With rings 24 steps apart, each quarter is 6 steps farther out, and so 9.4 steps longer.
  expect recipe_for(spiral()).cards is [:curve(stride, angle)]
    and stride.growth?.signed() == 9
    and angle.signed() == 90
}

test "a circle is a quarter of one, over and over" {
  expect recipe_for(circle()).cards is [:curve(stride, angle)]
    and 78 <= stride.steps <= 79
    and stride.growth is none
    and angle.signed() == 90
}

test "a wave is two curves that mirror each other" {
  expect recipe_for(waves()).cards is [:curve(up, right), :curve(down, left)]
    and up == down
    and right.signed() == -left.signed()
}

test "a loop takes two cards, which turn the tortoise right round" {
  cards = recipe_for(loops()).cards
  expect cards.size == 2 and cards.sum(card => card.angle()?.signed() else 0) == -360
}

test "an oblong isn't taken for a square" {
  oblong = through([(0.0, 0.0), (100.0, 0.0), (100.0, 60.0), (0.0, 60.0), (0.0, 0.0)])
  expect recipe_for(oblong).cards == [walk(100), turn(90), walk(60), turn(90)]
}

test "an oblong of 60 by 90 isn't taken for a square either" {
  expect recipe_for(on_grid("U60 R90 D60 L90")).cards == [walk(60), turn(90), walk(90), turn(90)]
  expect recipe_for(on_grid("R90 D60 L90 U60")).cards == [walk(90), turn(90), walk(60), turn(90)]
}

test "an oblong that's drawn by hand is seldom taken for a square" {
  oblong = Recipe { facing: 0, cards: [walk(60), turn(90), walk(90), turn(90)], repeats: 2 }
  found = List.filled_by(40, seed => recipe_for(draw_by_hand(oblong, 1.0, seed)).cards)
  expect found.count(cards => kinds(cards) == kinds(oblong.cards)) >= 34
}

test "long and short aren't passed off as growth" {
  expect recipe_for(on_grid("U86 R70 D54 L70 U86 R70 D54 L70")).cards
      .filter(card => card is :walk(_))
    == [walk(86), walk(70), walk(54), walk(70)]

  // Every third walk of this one happens to grow or shrink evenly.
  recipe = recipe_for(on_grid("U12 R29 D39 L29 U25 R29 D39 L29 U25"))
  expect recipe.cards.size == 8 and not recipe.cards.any(card => card.grows())
}

test "a long walk can't be left out as if it were a hook" {
  expect recipe_for(on_grid("U40 R70 D54 L70 U81 R70 D54 L70 U81")).cards.size == 8
}

test "long and short arches aren't split into two parts that add up to one size" {
  arches = [25.0, 38.0].repeat(3).map(length => Side { length, bend: 180.0, turn: 180.0 })
  expect recipe_for(traced(arches).reversed()).cards is [:curve(long, _), _, :curve(short, _), _]
    and 2 * long.steps >= 3 * short.steps
}

test "an oval that ends in half a curve isn't taken for a circle" {
  (first, second, pairs, slant) = each((25.0, 37.5, 3, 6.0), (84.0, 56.0, 2, 4.0))
  oval = [first, second].repeat(pairs).map(length => Side { length, bend: 90.0 })
  stroke = traced(oval + [Side { length: first / 2.0, bend: 45.0 }], slant)
  expect recipe_for(stroke).cards is [:curve(a, _), :curve(b, _)]
    and (F64(a.steps) - first).abs() <= 2.0
    and (F64(b.steps) - second).abs() <= 2.0
}

test "long and short aren't given one size, even if there's too little to repeat" {
  expect recipe_for(on_grid("U40 R50 U60 R50 U40 R50 U60")).repeats is none
}

test "a line that doesn't repeat is copied" {
  finding = find_pattern(line_of(flourish()))
  expect finding.winner is none and finding.recipe.repeats is none
  expect finding.recipe.cards.count(card => card is :walk(_)) == 5
  expect finding.start == flourish()[0]
}

test "a straight line and a single corner are copied" {
  expect recipe_for(through([(0.0, 0.0), (50.0, 0.0)])) == Recipe { facing: 90, cards: [walk(50)] }
  expect recipe_for(through([(0.0, 0.0), (50.0, 0.0), (50.0, 50.0)])).repeats is none
}

test "doubt adds up as the README says, and a level tie goes to the first recipe tried" {
  found = find_pattern(line_of(stairs())).winner else panic("stairs repeat")
  plain = Guess { ..found, fit: Fit { ..found.fit, mean_miss: 0.2505 } }
  untidy = Guess { ..plain, hunch: Hunch { ..plain.hunch, rounding: :careful } }
  cards = [walk(30, growth: 1), turn(-90), walk(20, growth: -1), turn(90)]
  growing = Guess { ..plain, recipe: Recipe { ..plain.recipe, cards } }
  trimmed = Guess { ..plain, left_out: 0.125 }
  expect [plain, untidy, growing, trimmed].map(doubt) == [250, 600, 550, 500]

  twin = Guess { ..plain, start: Point {} }
  expect fewest_cards([untidy, growing, twin, trimmed, plain]) == twin
}

// What's left of some cards once their sizes are ignored.
fn kinds(cards: [Card]) -> List<(Bool, Bool, Bool)> {
  cards.map(card => (card.stride() is none, card.angle() is none, card.grows()))
}

fn total_turn(cards: [Card]) -> Int { cards.sum(card => card.angle()?.signed() else 0) }

test "a rough drawing gets the kinds of cards that it was drawn from, and turns as far" {
  (cards, repeats): (List<Card>, Int) = each(
    ([walk(25), turn(-90), walk(25), turn(90)], 4),
    ([walk(120), turn(144)], 5),
    ([walk(45), turn(144), walk(45), turn(-72)], 5),
    ([walk(50), turn(60)], 6),
    ([walk(12, growth: 10), turn(90)], 10),
    ([curve(10, 90, growth: 8)], 11),
    ([curve(40, 130), curve(40, -130)], 4),
    ([curve(60, 160), turn(-160)], 4),
  )
  stroke = draw_by_hand(Recipe { facing: 20, cards, repeats }, 1.0, each(0..10))
  found = recipe_for(stroke).cards
  expect kinds(found) == kinds(cards)

  // A spiral may be told in halves or in quarters.
  expect total_turn(found) == total_turn(cards) or found is [:curve(_, Angle { degrees: 180, .. })]
}

test "any stroke gets some cards" (corners: [(u8, u8)]) {
  stroke = through(corners[..min(corners.size, 10)].map(((x, y)) => (F64(x), F64(y))))
  line = Line.from_stroke(stroke) else return
  expect not find_pattern(line).recipe.cards.is_empty()
}

test "any curly doodle gets some cards" (a: Card, b: Card, c: Card, seed: u8) {
  stroke = draw_by_hand(Recipe { facing: 0, cards: [a, b, c], repeats: 2 }, 2.0, seed)
  line = Line.from_stroke(stroke) else return
  expect not find_pattern(line).recipe.cards.is_empty()
}
