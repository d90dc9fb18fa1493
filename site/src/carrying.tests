// Builds with presses and keys alone.
import test_tabs { css, role }
import ./child {
  add_card, build_nested_growth, corners_from_middle, deck_on, draw, move_card, nested_growth_said,
  open_paper, press_all, tab_to, tortoise_of, trail_of, walks_on,
}
import ./geometry { Point, paper }
import ./shapes { flourish, on_grid }

with test_tabs

test "a square is built by keyboard alone" {
  tab = open_paper()
  tab_to(tab, "Start with cards")
  tab.press("enter")
  expect tab.count(css(".slip")) == 1 and trail_of(tab) == [] and tab.is_focused("Add a Walk")
  tab_to(tab, "Add a Repeat")
  press_all(tab, "enter enter")
  expect deck_on(tab) == "Repeat 2 []" and tab.is_focused("Move Repeat 1")
  tab_to(tab, "the repeats")
  press_all(tab, "up up")
  for kind in ["Walk", "Turn"] {
    tab_to(tab, "Add a {kind}")
    press_all(tab, "enter enter")
  }

  expect deck_on(tab) == "Repeat 4 [Walk 30, Turn 90 right]"
  expect tab.has_text(role(:status), "These are your own 4 cards!")
  expect corners_from_middle(tab) == [(0, 30), (30, 30), (30, 0), (0, 0)]
  expect tab.texts(css(".ideas button")) == ["Help me escape"]
}

test "a removed Repeat leaves its cards where it stood" {
  tab = open_paper()
  tab.click("Start with cards")
  for kind in ["Walk", "Turn", "Repeat", "Walk"] { add_card(tab, kind) }
  for kind in ["Walk", "Turn", "Walk", "Turn"] {
    add_card(tab, kind, whereabouts: "at the end of Repeat 1")
  }

  for (ordinal, steps) in [(1, 50), (3, 20), (5, 20), (7, 10)] {
    tab.type("the steps of move {ordinal}", "{steps}")
  }

  tab.type("the repeats", "3")
  tab.click("Move 4 goes right")
  stair = "Walk 20, Turn 90 left, Walk 20, Turn 90 right"
  expect deck_on(tab) == "Walk 50, Turn 90 right, Repeat 3 [{stair}], Walk 10"
  expect tab.has_text(role(:status), "your own 9 cards") and tab.count(css(".ideas button")) == 0
  expect corners_from_middle(tab).last() == (70, 110) and tab.count(css(".counter")) == 0
  expect trail_of(tab).map(corners => corners.size) == [1, 2, 2, 2, 1]

  tab.click("Remove Repeat 1")
  expect deck_on(tab) == "Walk 50, Turn 90 right, {stair}, Walk 10"
  expect corners_from_middle(tab).last() == (30, 70)
  expect tab.texts(css(".ideas button")) == ["Repeat it anyway"]
}

test "a growing card keeps its growth outside every Repeat, and is walked at its first size" {
  tab = open_paper()
  build_nested_growth(tab)
  expect deck_on(tab) == nested_growth_said and walks_on(tab) == [10, 15, 20, 40, 10, 15, 20, 60]
  first_trail = corners_from_middle(tab)
  expect first_trail.last() == (-15, -55)

  move_card(tab, "walk 3", "at the very end")
  expect deck_on(tab)
    == "Repeat 2 [Repeat 3 [Walk 10 each time 5 longer, Turn 90 right]], Walk 40 each time 20 longer"
  expect walks_on(tab) == [10, 15, 20, 10, 15, 20, 40]
  expect corners_from_middle(tab).last() == (25, -35)
  move_card(tab, "walk 3", "at the end of Repeat 1")
  expect corners_from_middle(tab) == first_trail

  tab.click("Undo")
  tab.click("Raise the growth of move 3")
  expect deck_on(tab).ends_with("]], Walk 40 each time 21 longer")
  tab.press_in("Grow move 3", "enter")
  expect deck_on(tab).ends_with("]], Walk 40") and tab.count(css(".walk:focus")) == 1
}

test "stairs that lose their last Turn go round a square, and one Undo brings it back" {
  tab = open_paper()
  draw(tab, on_grid("R30 U30 ".repeat(3), start: paper.middle() + Point { x: -60.0, y: 30.0 }))
  expect deck_on(tab) == "Repeat 9 [Walk 30, Turn 90 left, Walk 30, Turn 90 right]"
  tab.click("Remove turn 4")
  expect deck_on(tab) == "Repeat 9 [Walk 30, Turn 90 left, Walk 30]"
  corners = corners_from_middle(tab).map(((x, y)) => (x + 60, y + 30))
  expect [0, 2, 4, 6, 17].map(i => corners[i]) == [(30, 0), (30, 60), (-30, 60), (-30, 0), (30, 30)]
  expect tab.has_text(role(:status), "These are your own 5 cards!")
  tab.click("How did you know?")
  expect tab.texts(css(".roundings b")) == ["Walk 30", "Turn 90° left", "Walk 30", "Turn 90° right"]
  tab.click("Close")
  tab.click("Undo")
  expect tab.has_text(role(:status), "I found your pattern!") and tab.count(css(".slip")) == 6
}

test "the keys carry a Repeat and its cards any distance in one move, and keep the child's place" {
  tab = open_paper()
  build_nested_growth(tab)
  tab.focus("Move Repeat 1")
  press_all(tab, "down enter down")
  expect tab.texts(role(:status))[0].starts_with("Where shall it go?")
  expect tab.is_focused("Put it here, at the end of Repeat 1")
    and deck_on(tab) == nested_growth_said
  press_all(tab, "down down enter")
  expect deck_on(tab)
    == "Repeat 2 [Walk 40 each time 20 longer], Repeat 3 [Walk 10 each time 5 longer, Turn 90 right]"
  expect tab.is_focused(css("#grip-2"))
  tab.press("ctrl+z")
  expect deck_on(tab) == nested_growth_said and tab.is_focused(css("#grip-1"))
  tab.press("ctrl+shift+z")
  expect tab.is_focused(css("#grip-2"))
}

test "a card that's put back, or let go with Escape, leaves nothing to undo" {
  tab = open_paper()
  tab.click("Start with cards")
  add_card(tab, "Curve")
  press_all(tab, each("enter enter", "enter escape", "down enter escape up"))
  expect deck_on(tab) == "Walk 30 curving 90 right" and tab.is_focused("Move curve 1")
  expect tab.count(css("button.slot")) == 0
  tab.press("ctrl+z")
  expect deck_on(tab) == "" and tab.is_focused("Add a Walk")
}

test "the focus goes from a removed card to the next, and the next card is added there" {
  tab = open_paper()
  tab.click("Start with cards")
  for kind in ["Walk", "Turn", "Curve", "Walk"] { add_card(tab, kind) }
  tab.press_in("Remove turn 2", "enter")
  expect tab.is_focused("Move curve 2")
  press_all(tab, "down down enter")
  expect tab.is_focused("Put it here, above walk 3")
  tab.press("escape")
  for (name, next) in [
    ("walk 3", "Move curve 2"), ("curve 2", "Move walk 1"), ("walk 1", "Add a Walk"),
  ] {
    tab.press_in("Remove {name}", "enter")
    expect tab.is_focused(next)
  }
}

test "a new line replaces built cards and the one in hand, and Undo brings them back" {
  tab = open_paper()
  build_nested_growth(tab)
  tab.click("Move walk 3")
  draw(tab, flourish())
  expect tab.has_text(role(:status), "I'll copy your line") and tab.count(css("button.slot")) == 0
  copied = deck_on(tab)
  add_card(tab, "Turn", whereabouts: "above walk 1")
  expect deck_on(tab) == "Turn 90 right, {copied}"
  tab.click("Undo")
  tab.click("Undo")
  expect deck_on(tab) == nested_growth_said and tortoise_of(tab) == (105, 145, 180)
}
