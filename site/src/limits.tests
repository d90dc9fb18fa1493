// The largest things that a child can do to the page.
import random
import test_tabs { BrowserTab, css, open_tab, role, wait }
import ./child {
  add_card, begin_drawing, build_nested_growth, deck_on, draw, move_card, nested_growth_said,
  open_paper, tortoise_of, view_of,
}
import ./shapes { through }

with test_tabs

test "a scribble that goes on and on ends when the pencil runs out" {
  set_time_limit(120s)
  var dice = random.new(1)
  scribble =
    through(List.filled_by(90, _ => (90.0 + 70.0 * dice.float(), 60.0 + 70.0 * dice.float())))
  tab = open_tab("/")
  begin_drawing(tab, scribble + scribble[..10])
  expect tab.has_text(role(:status), "I'll copy your line")
  cards = tab.count(css(".slip"))
  tab.pointer_up()
  wait(300ms)
  expect tab.count(css(".slip")) == cards and not tab.is_visible("Repeat it anyway")
}

test "the largest numbers still give a whole trail, and it's in view" {
  set_time_limit(120s)
  tab = open_tab("/")
  tab.click("Towers")
  wait(1500ms)
  tab.type("Slide the repeats", "360")
  tab.type("Slide the steps of move 1", "300")
  tab.type("Slide the growth of move 1", "60")
  tab.type("Slide the growth of move 5", "0")
  wait(2s)

  // The first walk alone climbs 360 × 300 + 60 × (359 × 360 / 2) steps, or nearly four million.
  expect tab.count(css(".trail path")) == 360 and view_of(tab)[1] < -3_970_000.0
}

test "a third Repeat deep is refused, and the tortoise says why until the next change" {
  tab = open_paper()
  build_nested_growth(tab)
  add_card(tab, "Repeat", whereabouts: "above turn 2")
  expect tab.has_text(role(:status), "I can only go two deep.")
  expect deck_on(tab) == nested_growth_said and tab.is_focused("Add a Repeat")
  add_card(tab, "Repeat")
  expect tab.has_text(role(:status), "your own 7 cards")
  move_card(tab, "Repeat 1", "at the end of Repeat 3")
  expect tab.has_text(role(:status), "I can only go two deep.") and tab.is_focused("Move Repeat 1")
  tab.click("Undo")
  expect deck_on(tab) == nested_growth_said and tab.has_text(role(:status), "your own 6 cards")
}

const inner = "the repeats of Repeat 2"

// The last change that's made is the Walk's steps, from 30 to 1.
fn open_longest() -> BrowserTab {
  tab = open_paper()
  tab.click("Start with cards")
  tab.type("the starting direction", "90")
  add_card(tab, "Repeat")
  add_card(tab, "Repeat", whereabouts: "at the end of Repeat 1")
  tab.type("the repeats", "100")
  tab.type(inner, "180")
  add_card(tab, "Walk", whereabouts: "at the end of Repeat 2")
  tab.type("the steps of move 1", "1")
  tab
}

test "a change that would take over 18,000 moves is refused whole, and leaves nothing to undo" {
  set_time_limit(120s)
  tab = open_longest()
  expect tortoise_of(tab) == (18_120, 90, 90)
  for way in 0..6 {
    match way {
      0 => tab.click("Raise the repeats")
      1 => tab.click("Raise {inner}")
      2 => add_card(tab, "Turn")
      3 => tab.type("Slide {inner}", "200")
      // These pass through 2 and 20, or 1 and 10, which are allowed.
      4 => tab.type(inner, "200")
      else => tab.type("the repeats", "101")
    }

    if way >= 4 { tab.press("enter") }
    expect tab.has_text(role(:status), "I can't make more than 18,000 moves.")
    expect deck_on(tab) == "Repeat 100 [Repeat 180 [Walk 1]]"
      and tab.value("Slide {inner}") == "180"
    expect tortoise_of(tab) == (18_120, 90, 90) and tab.count(css(".trail path")) == 100
  }

  tab.click("Undo")
  expect deck_on(tab) == "Repeat 100 [Repeat 180 [Walk 30]]"
  tab.type(inner, "200")
  tab.click("Redo")
  expect deck_on(tab) == "Repeat 100 [Repeat 180 [Walk 1]]"
}

test "a refusal doesn't take back a number that was typed in full" {
  set_time_limit(120s)
  tab = open_longest()
  tab.type("the repeats", "99")
  tab.press(each("enter", "tab", "up"))
  before = deck_on(tab)
  tab.type(each("the repeats", inner), "300")
  tab.press("enter")
  expect deck_on(tab) == before and tab.has_text(role(:status), "too far")
}

test "a 61st card is refused, until one is removed" {
  set_time_limit(120s)
  tab = open_paper()
  tab.click("Start with cards")
  for _ in 0..59 { add_card(tab, "Turn") }
  add_card(tab, "Walk")
  expect tab.has_text(role(:status), "I can't add cards past 60.")
  expect tab.count(css(".slip")) == 60 and tab.count(css(".walk")) == 0
  tab.click("Remove turn 7")
  add_card(tab, "Walk")
  expect tab.has_text(role(:status), "your own 60 cards") and tab.count(css(".walk")) == 1
}

test "a twin that would take over 18,000 moves is refused, and leaves nothing to undo" {
  set_time_limit(120s)
  tab = open_longest()
  for name in ["walk 1", "Repeat 2", "Repeat 1"] {
    tab.click("Add a Turn")
    tab.click("Twin {name}")
    expect tab.has_text(role(:status), "I can't make more than 18,000 moves.")
    expect deck_on(tab) == "Repeat 100 [Repeat 180 [Walk 1]]" and tab.is_focused("Twin {name}")
    expect tab.count(css("button.slot")) == 0
  }

  tab.click("Undo")
  expect deck_on(tab) == "Repeat 100 [Repeat 180 [Walk 30]]"
}

test "a Repeat's twin is refused whole if its cards would pass 60" {
  set_time_limit(120s)
  tab = open_paper()
  tab.click("Start with cards")
  add_card(tab, "Repeat")
  add_card(tab, "Turn", whereabouts: "at the end of Repeat 1")
  for _ in 0..28 { tab.click("Twin turn 1") }
  tab.click("Twin Repeat 1")
  expect tab.has_text(role(:status), "I can't add cards past 60.") and tab.count(css(".slip")) == 31
  tab.click("Undo")
  tab.click("Twin Repeat 1")
  expect tab.has_text(role(:status), "your own 59 cards")
  tab.click("Twin turn 1")
  expect tab.has_text(role(:status), "your own 60 cards")
  tab.click("Twin turn 1")
  expect tab.has_text(role(:status), "I can't add cards past 60.") and tab.count(css(".slip")) == 60
}

test "Help me escape is refused if getting away would take over 18,000 moves" {
  set_time_limit(120s)
  tab = open_paper()
  tab.click("Start with cards")
  add_card(tab, "Repeat")
  for kind in ["Curve"] + List.filled(52, "Turn") {
    add_card(tab, kind, whereabouts: "at the end of Repeat 1")
  }

  tab.type("Slide the degrees of move 1", "300")
  tab.click("Help me escape")
  expect tab.has_text(role(:status), "I can't make more than 18,000 moves.")
  expect tab.value("the repeats") == "2" and tab.count(css(".grow[aria-pressed=true]")) == 0
}

fn tap_paper(tab: BrowserTab) {
  draw(tab, through([(50.0, 50.0), (51.0, 50.0)]))
  expect tab.has_text(role(:status), "too short")
}

test "a refusal is explained at once, even just after a tap on the paper" {
  set_time_limit(120s)
  tab = open_longest()
  tap_paper(tab)
  tab.click("Twin walk 1")
  expect tab.has_text(role(:status), "I can't make more than 18,000 moves.")
  expect deck_on(tab) == "Repeat 100 [Repeat 180 [Walk 1]]"
}

test "the tortoise answers whichever came last, a tap on the paper or any change that's refused" {
  set_time_limit(120s)
  tab = open_longest()
  tab.type("the repeats", "99")
  add_card(tab, "Turn")
  for way in 0..7 {
    tap_paper(tab)
    match way {
      0 => tab.click("Raise the repeats")
      1 => tab.type("Slide {inner}", "200")
      2 => tab.type(inner, "200")
      3 => tab.click("Twin Repeat 2")
      4 => move_card(tab, "turn 2", "at the end of Repeat 2")
      5 => add_card(tab, "Turn", whereabouts: "at the end of Repeat 2")
      else => add_card(tab, "Repeat", whereabouts: "at the end of Repeat 2")
    }

    expect tab.has_text(role(:status), if way < 6 { "18,000 moves" } else { "two deep" })
  }
}

test "a refusal is explained again once the hint about a tap has gone, until the next change" {
  set_time_limit(120s)
  tab = open_paper()
  tab.click("Start with cards")
  add_card(tab, "Repeat")
  add_card(tab, "Repeat", whereabouts: "at the end of Repeat 1")
  add_card(tab, "Repeat", whereabouts: "at the end of Repeat 2")
  expect tab.has_text(role(:status), "I can only go two deep.")
  tap_paper(tab)
  wait(4500ms)
  expect tab.has_text(role(:status), "I can only go two deep.")
  tab.click("Raise the repeats")
  expect tab.has_text(role(:status), "These are your own 3 cards!")
}

test "Repeat it anyway needs a Walk, and at most 48 moves" {
  set_time_limit(120s)
  tab = open_paper()
  tab.click("Start with cards")
  add_card(tab, "Turn")
  expect not tab.is_visible("Repeat it anyway")
  add_card(tab, "Walk", whereabouts: "above turn 1")
  for _ in 0..46 { tab.click("Twin turn 2") }
  tab.click("Repeat it anyway")
  expect tab.count(css(".slip")) == 50 and tab.value("the repeats") == "8"
  tab.click("Undo")
  tab.click("Twin walk 1")
  expect tab.count(css(".slip")) == 50 and not tab.is_visible("Repeat it anyway")
}

test "Undo goes back 50 changes, and Redo brings them all back" {
  set_time_limit(120s)
  tab = open_paper()
  tab.click("Start with cards")
  add_card(tab, "Turn")
  for _ in 0..49 { tab.click("Twin turn 1") }
  for _ in 0..50 { tab.click("Undo") }
  expect tab.count(css(".slip")) == 1 and tab.is_disabled("Undo")
  for _ in 0..50 { tab.click("Redo") }
  expect tab.count(css(".slip")) == 51 and tab.is_disabled("Redo")
}
