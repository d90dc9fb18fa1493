// Gives cards twins on the page.
import test_tabs { css, role }
import ./child {
  add_card, build_nested_growth, corners_from_middle, deck_on, draw, move_card, nested_growth_said,
  open_paper, press_all, tab_to, tortoise_of, trail_of, walks_on,
}
import ./geometry { Point, paper }
import ./shapes { flourish, on_grid }

with test_tabs

test "a Walk's twin is just below it, and each of the two is changed without the other" {
  tab = open_paper()
  tab.click("Start with cards")
  for kind in ["Walk", "Turn"] { add_card(tab, kind) }
  tab.type("the steps of move 1", "40")
  tab.type("the degrees of move 2", "60")
  tab.click("Move 2 goes right")
  expect tab.texts(css(".twin")) == ["Twin", "Twin"] and tab.count(css(".start .twin")) == 0

  tab.click("Twin walk 1")
  expect deck_on(tab) == "Walk 40, Walk 40, Turn 60 left" and tab.is_focused("Move walk 2")
  expect tab.has_text(role(:status), "These are your own 4 cards!")
  expect corners_from_middle(tab).last() == (0, 80)
  tab.type("the steps of move 2", "15")
  expect deck_on(tab) == "Walk 40, Walk 15, Turn 60 left"
  expect corners_from_middle(tab).last() == (0, 55)
  tab.click("Undo")
  expect deck_on(tab) == "Walk 40, Walk 40, Turn 60 left"
  tab.click("Undo")
  expect deck_on(tab) == "Walk 40, Turn 60 left"

  // The change to the first is an Undo of its own, though that card was changed just before.
  tab.type("the steps of move 1", "41")
  tab.click("Twin walk 1")
  tab.type("the steps of move 1", "7")
  expect deck_on(tab) == "Walk 7, Walk 41, Turn 60 left"
  tab.click("Undo")
  expect deck_on(tab) == "Walk 41, Walk 41, Turn 60 left"
}

test "a square's twin comes after it, and is one Undo" {
  tab = open_paper()
  tab.click("Start with cards")
  add_card(tab, "Repeat")
  for kind in ["Walk", "Turn"] { add_card(tab, kind, whereabouts: "at the end of Repeat 1") }
  tab.type("the repeats", "4")
  tab.type("the steps of move 1", "60")
  square = "Repeat 4 [Walk 60, Turn 90 right]"
  expect tab.texts(css(".ideas button")) == ["Help me escape"]

  tab.click("Twin Repeat 1")
  expect deck_on(tab) == "{square}, {square}" and tab.count(css(".slip")) == 7
  expect tab.count(css(".ideas button")) == 0 and tab.is_focused("Move Repeat 2")
  tab.press("ctrl+z")
  expect deck_on(tab) == square and tab.is_focused("Move Repeat 1")
  tab.press("ctrl+shift+z")
  expect deck_on(tab) == "{square}, {square}" and tab.is_focused("Move Repeat 2")
  tab.type("the steps of move 3", "25")
  expect corners_from_middle(tab)
    == [(0, 60), (60, 60), (60, 0), (0, 0), (0, 25), (25, 25), (25, 0), (0, 0)]
}

test "an inner Repeat's twin stays inside the outer one, and the outer one's has all its cards" {
  tab = open_paper()
  build_nested_growth(tab)
  inner = "Repeat 3 [Walk 10 each time 5 longer, Turn 90 right]"
  tab.click("Twin Repeat 2")
  expect deck_on(tab) == "Repeat 2 [{inner}, {inner}, Walk 40 each time 20 longer]"
  expect tab.count(css(".slip")) == 9 and corners_from_middle(tab).last() == (0, 20)
  expect walks_on(tab) == [10, 15, 20, 10, 15, 20, 40, 10, 15, 20, 10, 15, 20, 60]

  tab.click("Undo")
  tab.click("Twin Repeat 1")
  expect deck_on(tab) == "{nested_growth_said}, {nested_growth_said}"
  walks: List<Int> = [10, 15, 20, 40, 10, 15, 20, 60]
  expect tab.count(css(".slip")) == 11 and walks_on(tab) == walks + walks
  expect tortoise_of(tab) == (120, 90, 0)
}

test "the last card that was found gets its twin inside the Repeat, and the cards can be put back" {
  tab = open_paper()
  draw(tab, on_grid("R30 U30 ".repeat(3), start: paper.middle() + Point { x: -60.0, y: 30.0 }))
  stair = "Walk 30, Turn 90 left, Walk 30, Turn 90 right"
  expect deck_on(tab) == "Repeat 9 [{stair}]" and tab.value("the starting direction") == "90"
  tab.click("Twin turn 4")
  expect deck_on(tab) == "Repeat 9 [{stair}, Turn 90 right]"
  expect tab.has_text(role(:status), "These are your own 7 cards!")

  // It set off from (60, 120) on the paper.
  expect tortoise_of(tab) == (90, 90, 180)
  tab.click("Put the cards back")
  expect deck_on(tab) == "Repeat 9 [{stair}]" and tab.count(css(".slip")) == 6
}

test "a twin curves and shrinks as its card does, and goes on when its card stops" {
  tab = open_paper()
  tab.click("Start with cards")
  add_card(tab, "Repeat")
  add_card(tab, "Curve", whereabouts: "at the end of Repeat 1")
  tab.type("the steps of move 1", "50")
  tab.type("the degrees of move 1", "180")
  for word in ["Move 1 goes right", "Grow move 1", "Move 1 gets longer"] { tab.click(word) }
  tab.type("the growth of move 1", "10")

  tab.click("Twin curve 1")
  half = "Walk 50 curving 180 left each time 10 shorter"
  expect deck_on(tab) == "Repeat 2 [{half}, {half}]"

  // The circles go out from (120, 90) by 31.83 and by 25.46, a quarter at a time.
  expect tab.count(css(".trail path")) == 2
  expect tab.attribute(css(".trail path:nth-child(1)"), "d")
    == "M120 90A15.92 15.92 0 0 0 104.08 74.08A15.92 15.92 0 0 0 88.17 90"
      + "M88.17 90A15.92 15.92 0 0 0 104.08 105.92A15.92 15.92 0 0 0 120 90"
  expect tab.attribute(css(".trail path:nth-child(2)"), "d")
    == "M120 90A12.73 12.73 0 0 0 107.27 77.27A12.73 12.73 0 0 0 94.54 90"
      + "M94.54 90A12.73 12.73 0 0 0 107.27 102.73A12.73 12.73 0 0 0 120 90"
  tab.click("Grow move 1")
  expect deck_on(tab) == "Repeat 2 [Walk 50 curving 180 left, {half}]"
}

test "an empty Repeat gets its twin by keyboard alone" {
  tab = open_paper()
  tab_to(tab, "Start with cards")
  tab.press("enter")
  tab_to(tab, "Add a Repeat")
  press_all(tab, "enter enter")
  tab_to(tab, "Twin Repeat 1")
  tab.press(each("enter", "space"))
  expect deck_on(tab) == "Repeat 2 [], Repeat 2 []" and trail_of(tab) == []
  expect tab.is_focused("Move Repeat 2")
}

test "a twin can be given a twin, moved and removed, and the next card is offered below it" {
  tab = open_paper()
  build_nested_growth(tab)
  move_card(tab, "walk 3", "above Repeat 1")
  grower = "Walk 40 each time 20 longer"
  rest = "Repeat 2 [Repeat 3 [Walk 10 each time 5 longer, Turn 90 right]]"
  tab.click("Twin walk 1")
  tab.click("Twin walk 2")
  expect deck_on(tab) == "{grower}, {grower}, {grower}, {rest}"
  tab.press_in("Add a Turn", "enter")
  expect tab.is_focused("Put it here, above Repeat 1")
  tab.press("escape")
  move_card(tab, "walk 3", "at the very end")
  tab.click("Remove walk 2")
  expect deck_on(tab) == "{grower}, {rest}, {grower}"
}

test "a copied card gets a twin, and a card that was in hand is put back" {
  tab = open_paper()
  draw(tab, flourish())
  expect tab.has_text(role(:status), "I'll copy your line")
  copied = deck_on(tab)
  tab.click(each("Add a Turn", "Move turn 2"))
  expect tab.count(css("button.slot")) > 0
  tab.click("Twin walk 1")
  expect deck_on(tab) == "{copied.cut(',').0}, {copied}" and tab.count(css("button.slot")) == 0
  expect tab.has_text(role(:status), "your own")
}
