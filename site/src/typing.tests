// Types in the cards' numbers, a key at a time.
import test_tabs { BrowserTab, open_tab, role }
import ./child { add_card, deck_on, press_all }

with test_tabs

const outer = "the repeats"
const inner = "the repeats of Repeat 2"
const too_far = "I can't make more than 18,000 moves."

fn said(outside: Int, inside: Int) -> Text {
  "Repeat {outside} [Repeat {inside} [Walk 30, Turn 90 right]]"
}

// The last change that's made is the Turn, so each number's Undo is one of its own.
fn open_nested(outside: Int, inside: Int) -> BrowserTab {
  tab = open_tab("/")
  tab.set_frame_rate(1)
  tab.click("Start with cards")
  add_card(tab, "Repeat")
  add_card(tab, "Repeat", whereabouts: "at the end of Repeat 1")
  tab.type("Slide {outer}", "{outside}")
  tab.type("Slide {inner}", "{inside}")
  add_card(tab, "Walk", whereabouts: "at the end of Repeat 2")
  add_card(tab, "Turn", whereabouts: "at the end of Repeat 2")
  tab
}

test "changing the 3 of Repeat 30 to a 4 gives 40, and is one Undo" {
  set_time_limit(120s)
  tab = open_nested(30, 1)
  tab.focus(outer)
  press_all(tab, "end left backspace 4 enter")
  expect deck_on(tab) == said(40, 1)
  tab.click("Undo")
  expect deck_on(tab) == said(30, 1)
}

test "a number ends as what was spelled, or its nearest limit" {
  (text, number) = each(("05", 5), ("0", 1), ("999", 360))
  tab = open_nested(30, 1)
  tab.type(outer, text)
  tab.press("enter")
  expect deck_on(tab) == said(number, 1)
}

test "a field that's emptied a key at a time gets its first number back" {
  set_time_limit(120s)
  tab = open_nested(30, 1)
  tab.focus(outer)
  press_all(tab, "end backspace backspace enter")
  expect deck_on(tab) == said(30, 1)
}

test "a number that makes too many moves is refused whole, and the tortoise says why" {
  set_time_limit(120s)
  tab = open_nested(360, 2)
  for text in ["300", "360", "100", "26"] {
    tab.type(inner, text)
    tab.press("enter")
    expect deck_on(tab) == said(360, 2) and tab.has_text(role(:status), too_far)
  }

  tab.type(inner, "25")
  tab.press("enter")
  expect deck_on(tab) == said(360, 25) and not tab.has_text(role(:status), too_far)
}

test "so is one for the outer Repeat" {
  set_time_limit(120s)
  tab = open_nested(1, 360)
  tab.type(outer, "300")
  tab.press("enter")
  expect deck_on(tab) == said(1, 360) and tab.has_text(role(:status), too_far)
}
