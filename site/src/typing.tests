// Types in the cards' numbers. What some text spells is tested in spelling.tests.
import random
import test_tabs { BrowserTab, css, role, wait }
import ./child { add_card, deck_on, draw, open_paper, open_stairs, press_all, trail_of }
import ./shapes { centered, on_grid }

with test_tabs

const outer = "the repeats"
const inner = "the repeats of Repeat 2"
const too_far = "I can't make more than 18,000 moves."

fn said(outside: Int, inside: Int) -> Text {
  "Repeat {outside} [Repeat {inside} [Walk 30, Turn 90 right]]"
}

// The last change that's made is the Turn, so each number's Undo is one of its own.
fn open_nested(outside: Int, inside: Int) -> BrowserTab {
  tab = open_paper()
  tab.click("Start with cards")
  add_card(tab, "Repeat")
  add_card(tab, "Repeat", whereabouts: "at the end of Repeat 1")
  tab.type("Slide {outer}", "{outside}")
  tab.type("Slide {inner}", "{inside}")
  add_card(tab, "Walk", whereabouts: "at the end of Repeat 2")
  add_card(tab, "Turn", whereabouts: "at the end of Repeat 2")
  tab
}

test "changing the 3 of Repeat 30 to a 4 gives 40, and is one Undo" {
  set_time_limit(120s)
  tab = open_nested(30, 1)
  tab.focus(outer)
  press_all(tab, "end left backspace 4 enter")
  expect deck_on(tab) == said(40, 1)
  tab.click("Undo")
  expect deck_on(tab) == said(30, 1)
}

test "a number ends as what was spelled, or its nearest limit" {
  (text, number) = each(("05", 5), ("0", 1), ("999", 360))
  tab = open_nested(30, 1)
  tab.type(outer, text)
  tab.press("enter")
  expect deck_on(tab) == said(number, 1)
}

test "a field that's emptied a key at a time gets its first number back" {
  set_time_limit(120s)
  tab = open_nested(30, 1)
  tab.focus(outer)
  press_all(tab, "end backspace backspace enter")
  expect deck_on(tab) == said(30, 1)
}

test "so it does if an arrow key comes next, or a finger moves a card without leaving the field" {
  set_time_limit(120s)
  tab = open_nested(30, 1)
  tab.focus(outer)
  press_all(tab, "end backspace backspace up")
  expect deck_on(tab) == said(31, 1)
  press_all(tab, "end backspace backspace")
  tab.finger_down("Move turn 2", 20.0, 10.0)
  tab.finger_move(css("#gap-2-2"), 30.0, 3.0)
  tab.finger_up()
  expect deck_on(tab) == "Repeat 31 [Repeat 1 [Turn 90 right, Walk 30]]"
}

test "a number that makes too many moves is refused whole, and the tortoise says why" {
  set_time_limit(120s)
  tab = open_nested(360, 2)
  for text in ["300", "360", "100", "26"] {
    tab.type(inner, text)
    tab.press("enter")
    expect deck_on(tab) == said(360, 2) and tab.has_text(role(:status), too_far)
  }

  tab.type(inner, "25")
  tab.press("enter")
  expect deck_on(tab) == said(360, 25) and not tab.has_text(role(:status), too_far)
}

test "so is one for the outer Repeat" {
  set_time_limit(120s)
  tab = open_nested(1, 360)
  tab.type(outer, "300")
  tab.press("enter")
  expect deck_on(tab) == said(1, 360) and tab.has_text(role(:status), too_far)
}

test "a number that's too big stops at the limit, and a fraction or a word after one is dropped" {
  set_time_limit(120s)
  tab = open_stairs()
  tab.type("the steps of move 1", "999")
  tab.press("enter")
  expect tab.value("the steps of move 1") == "300" and tab.is_disabled("Raise the steps of move 1")
  tab.type("the repeats", "0")
  tab.press("enter")
  expect tab.value("the repeats") == "1" and tab.is_disabled("Lower the repeats")
  tab.type("the steps of move 3", each("7.5", "7 cats"))
  tab.press("tab")
  expect tab.value("the steps of move 3") == "7" and trail_of(tab) == [[(340, 150), (340, 143)]]
}

test "a card doesn't go on saying a number that the tortoise isn't walking" {
  tab = open_stairs()
  tab.type("the steps of move 1", "3000")
  tab.press("enter")
  expect tab.value("the steps of move 1") == "300" and trail_of(tab)[0][0] == (340, 150)
  tab.type("the steps of move 1", "2.5")
  tab.press("enter")
  expect tab.value("the steps of move 1") == "2" and trail_of(tab)[0][0] == (42, 150)
}

test "a field that's emptied gets its number back, and the arrow keys nudge it" {
  tab = open_stairs()
  tab.type("the steps of move 1", "")
  tab.press("tab")
  expect tab.value("the steps of move 1") == "30"
  tab.press_in("the steps of move 1", "up")
  expect tab.value("the steps of move 1") == "31" and trail_of(tab)[0][0] == (71, 150)
}

const tread = "the steps of move 1"

fn open_even_stairs() -> BrowserTab {
  tab = open_paper()
  draw(tab, centered(on_grid("R30 U30 ".repeat(3))))
  expect deck_on(tab) == stairs_said("Walk 30, Turn 90 left")
  tab
}

fn stairs_said(first_cards: Str) -> Text { "Repeat 9 [{first_cards}, Walk 30, Turn 90 right]" }

test "a number may have a comma or a sign, and is one Undo" {
  (text, steps) = each(("1,000", "300"), ("-5", "0"), ("+45", "45"))
  tab = open_even_stairs()
  tab.type(tread, text)
  tab.press("enter")
  expect tab.value(tread) == steps
  tab.click("Undo")
  expect tab.value(tread) == "30"
}

test "text that spells no number changes nothing, and leaves nothing to undo" {
  tab = open_even_stairs()
  tab.type(tread, "1o0")
  tab.press("enter")
  expect tab.value(tread) == "30" and tab.has_text(role(:status), "I found your pattern!")
  tab.click("Undo")
  expect tab.is_visible("Draw here!")
}

test "a nudge goes on from the number that's being typed, and the two are one Undo" {
  tab = open_even_stairs()
  tab.type(tread, "45")
  tab.click("Raise {tread}")
  expect tab.value(tread) == "46"
  tab.click("Undo")
  expect tab.value(tread) == "30"
}

test "a word on another card ends the typing, and is an Undo of its own" {
  tab = open_even_stairs()
  tab.type(tread, "45")
  tab.click("Move 2 goes left")
  expect deck_on(tab) == stairs_said("Walk 45, Turn 90 right")
  tab.click("Undo")
  expect deck_on(tab) == stairs_said("Walk 45, Turn 90 left")
}

test "a card whose field was emptied gets its number back before it gets a twin" {
  tab = open_even_stairs()
  tab.type(tread, "45")
  press_all(tab, "backspace backspace")
  tab.click("Twin walk 1")
  expect deck_on(tab) == stairs_said("Walk 30, Walk 30, Turn 90 left")
}

test "Undo takes back a number that's still being typed, and Redo brings it back" {
  tab = open_even_stairs()
  tab.type(tread, "45")
  tab.click("Undo")
  expect tab.value(tread) == "30"
  tab.click("Redo")
  expect tab.value(tread) == "45"
}

const characters: List<Text> = ["", "0", "9", "-", ".", "x"]

// The slider has no text of its own, so it always has the number that the tortoise walks.
test "whatever is typed, the tortoise walks that number or its limit, and Enter shows it" {
  set_time_limit(120s)
  (name, low, high) = each(
    ("the starting direction", 0, 360),
    ("the repeats", 1, 360),
    ("the growth of move 1", 0, 60),
  )
  start = each("", "999")
  tab = open_paper()
  tab.click("Maze")
  wait(1500ms)
  for text in characters.flat_map(first => characters.map(second => "{start}{first}{second}")) {
    tab.type(name, text)
    walked = tab.value("Slide {name}").to_int()
    expect tab.value(name) == text
    if text.to_int() is some(shown) { expect shown.clamp(low, high) == walked }
    tab.press("enter")
    expect tab.value(name) == tab.value("Slide {name}")
    if text.to_int() is not none { expect tab.value(name).to_int() == walked }
  }
}

// A field's text and caret, as any text field has them.
data TextBox { text: Text, caret: Int }

fn TextBox.press(edit self, key: Str) {
  (before, after) = ("{@text[..@caret]}", "{@text[@caret..]}")
  match key {
    "left" => @caret = max(@caret - 1, 0)
    "end" => @caret = @text.size
    "backspace" => if @caret > 0 { (@text, @caret) = (before[..@caret - 1] + after, @caret - 1) }
    else => (@text, @caret) = (before + key + after, @caret + 1)
  }
}

const keys: List<Text> = ["0", "0", "1", "3", "9", "left", "end"] + List.filled(4, "backspace")

// The deck is Repeat 100 [Repeat 3 [Walk 30 each time 3 longer, Turn 90]], so the inner Repeat is
// refused past 90. Each number has its first value, its limits and the most that isn't refused.
test "whatever keys are pressed, the field keeps them, and ends as they spell or as it began" {
  set_time_limit(240s)
  (name, first, low, high, most) = each(
    ("the starting direction", 0, 0, 360, 360),
    (outer, 100, 1, 360, 360),
    (inner, 3, 1, 360, 90),
    ("the steps of move 1", 30, 0, 300, 300),
    ("the growth of move 1", 3, 0, 60, 60),
    ("the degrees of move 2", 90, 0, 360, 360),
  )
  tab = open_nested(100, 3)
  tab.click("Grow move 1")
  tab.click("Twin turn 2")
  tab.click("Undo")
  var dice = random.new(first + high), is_refused = false
  for _ in 0..10 {
    tab.focus(name)
    tab.press("end")
    var field = TextBox { text: "{first}", caret: "{first}".size }, walked = first
    for _ in 0..=dice.below(7) {
      (key, was) = (keys[dice.below(keys.size)], copy field.text)
      tab.press(key)
      field.press(key)
      if field.text != was and field.text.to_int()?.clamp(low, high) is some(wanted) {
        is_refused = wanted > most
        walked = if is_refused { first } else { wanted }
      }

      expect tab.has_text(role(:status), too_far) == is_refused
      expect tab.value(name) == field.text and tab.value("Slide {name}") == "{walked}"
    }

    tab.press(["enter", "tab"][dice.below(2)])
    if field.text.is_empty() { walked = first }
    expect tab.value(name) == "{walked}" and tab.value("Slide {name}") == "{walked}"
    expect tab.has_text(role(:status), too_far) == is_refused

    // A change is one Undo, and if there was none then Redo is still there.
    expect tab.is_disabled("Redo") == (walked != first)
    if walked != first { tab.click("Undo") }
    expect tab.value(name) == "{first}"
  }
}
