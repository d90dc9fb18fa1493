import test_tabs { BrowserTab, becomes_true, css, open_blank_tab, role, wait }
import ./child {
  add_card, begin_dragging, build_nested_growth, corners_from_middle, deck_on, drag, draw,
  nested_growth_said, open_paper, picture, tortoise_of, trail_of,
}
import ./geometry { paper }
import ./shapes { on_grid }

with test_tabs

const moved_out =
  "Repeat 2 [Repeat 3 [Walk 10 each time 5 longer, Turn 90 right]], Walk 40 each time 20 longer"

fn open_tall() -> BrowserTab {
  tab = open_paper(frame_rate: 10)
  tab.resize(1280, 1000)
  tab
}

test "a square is dragged into a new Repeat, and becomes a flower" {
  set_time_limit(120s)
  tab = open_tall()
  draw(tab, on_grid("U60 R60 D60 L60", start: paper.middle()))
  square = "Repeat 12 [Walk 60, Turn 90 right]"
  expect deck_on(tab) == square and tab.value("the starting direction") == "0"
  tab.type("the repeats", "4")
  drag(tab, "Add a Repeat", css("#gap-0-0"))
  tab.type("the repeats", "6")
  drag(tab, "Move Repeat 2", css("p.slot"))
  drag(tab, "Add a Turn", css("#gap-4-1"))
  tab.type("the degrees of move 3", "60")
  flower = "Repeat 6 [Repeat 4 [Walk 60, Turn 90 right], Turn 60 right]"
  expect deck_on(tab) == flower and trail_of(tab).map(petal => petal.size) == [4, 4, 4, 4, 4, 4]
  expect Set.of(
    List.filled_by(6, i => tab.attribute(css(".trail path:nth-child({i + 1})"), "stroke"))
  ).size == 6
  expect tab.attribute(css(".trail path:nth-child(2)"), "d")
    == "M120 90L171.96 60M171.96 60L201.96 111.96M201.96 111.96L150 141.96M150 141.96L120 90"
  expect tortoise_of(tab) == (120, 90, 0)
  expect tab.texts(css(".ideas button")) == ["Put the cards back", "How did you know?"]

  tab.click("Walk again")
  expect becomes_true(20s, () => tab.texts(css(".counter")) == ["Repeat 2 of 6", "Repeat 3 of 4"])
  expect tab.count(css("[aria-current=step]")) == 1
    and tab.count(css("[aria-current=step] > #grip-2")) == 1
  expect becomes_true(20s, () => tab.texts(css(".counter")) == ["Repeat 2 of 6"])
  expect tab.count(css("[aria-current=step] > #grip-4")) == 1
  tab.click("Save picture")
  expect tab.downloads()[0]
      .text()
      .lines()
      .filter(line => line.starts_with("<path"))
      .map(line => line.bytes.count(byte => byte == 'L'))
    == [4, 4, 4, 4, 4, 4]

  tab.click("Put the cards back")
  expect deck_on(tab) == square
  tab.click("Undo")
  expect deck_on(tab) == flower
}

test "a card is dragged by its words too, or to the bin, but its slider only slides" {
  set_time_limit(120s)
  tab = open_tall()
  build_nested_growth(tab)
  drag(tab, css("#grip-4 + .dial .before"), css("#gap-5-0"))
  expect deck_on(tab) == moved_out
  drag(tab, "Slide the steps of move 3", "Slide the steps of move 1")
  expect deck_on(tab).contains("]], Walk 1") and tab.count(css(".towed")) == 0
  drag(tab, "Move Repeat 2", css(".dump"))
  expect deck_on(tab).starts_with("Repeat 2 [Walk 10 each time 5 longer, Turn 90 right], Walk")
}

test "a drag that comes to nothing leaves the cards alone, and nothing to undo" {
  set_time_limit(120s)
  tab = open_tall()
  build_nested_growth(tab)
  for (handle, to) in [
    ("Move walk 3", css(".stage")),
    ("Move Repeat 2", css("#gap-3-2")),
    ("Move turn 2", "Move turn 2"),
    ("Add a Walk", "Add a Turn"),
    ("Add a Repeat", css("#gap-3-2")),
  ] {
    drag(tab, handle, to)
    expect tab.count(css(".towed, .lifted, .aimed, button.slot")) == 0
  }

  expect tab.has_text(role(:status), "two deep")
  begin_dragging(tab, "Move walk 3", css("#gap-0-0"))
  expect tab.count(css(".towed, .lifted, #gap-0-0.aimed")) == 3
  tab.press("escape")
  tab.pointer_up()
  expect deck_on(tab) == nested_growth_said

  // Undo drops the card, and takes back the last number that was typed.
  begin_dragging(tab, "Move walk 3", css("#gap-0-0"))
  tab.press("ctrl+z")
  tab.pointer_up()
  expect deck_on(tab) == "Repeat 2 [Repeat 3 [Walk 10 each time 5 longer, Turn 90 right], Walk 30]"
}

fn open_phone() -> BrowserTab {
  tab = open_blank_tab()
  tab.add_touch_screen()
  tab.visit("/")
  tab.set_frame_rate(10)
  tab.resize(360, 740)
  build_nested_growth(tab)
  tab.focus("Remove walk 3")
  tab.scroll_by(css("#grip-4"), 0.0, 2000.0)
  wait(500ms)
  tab
}

test "on a phone a finger drags a card out of its Repeat, scrolls the page and moves a slider" {
  set_time_limit(120s)
  tab = open_phone()
  expect not tab.overflows_horizontally(
    css("html, section, .slip, .dial, .before, .after, .tray button")
  )
  tab.finger_down("Move walk 3", 20.0, 15.0)
  tab.finger_move(css("#gap-5-0"), 30.0, 10.0)
  tab.finger_up()
  expect deck_on(tab) == moved_out and corners_from_middle(tab).last() == (25, -35)

  slider = tab.bounding_box("Slide the steps of move 3")
  tab.finger_down("Slide the steps of move 3", 48.0, 14.0)
  tab.finger_move("Slide the steps of move 3", slider.width + 5.0, 14.0)
  tab.finger_up()
  slid = moved_out.replace("Walk 40", "Walk 300")
  expect deck_on(tab) == slid

  words = css("#grip-4 + .dial .before")
  top = tab.bounding_box(words).y
  tab.finger_down(words, 30.0, 8.0)
  tab.finger_move(words, 30.0, 108.0)
  tab.finger_up()
  expect tab.bounding_box(words).y > top + 50.0 and deck_on(tab) == slid
}

test "a finger that rests on a card lifts it, and the page scrolls while it's held over the picture" {
  set_time_limit(120s)
  tab = open_phone()
  tab.finger_down(css("#grip-4 + .dial .before"), 30.0, 8.0)
  wait(1s)
  tab.finger_move(picture, 120.0, 150.0)
  expect becomes_true(5s, () => tab.bounding_box(css("#gap-0-0")).y > 400.0)
  tab.finger_move(css("#gap-0-0"), 30.0, 0.0)
  tab.finger_up()
  expect deck_on(tab).starts_with("Walk 40 each time 20 longer, Repeat 2 [")
}

test "on a phone, taps add a card, and a refusal is said in sight" {
  set_time_limit(120s)
  tab = open_phone()
  tab.tap("Add a Repeat")
  tab.tap("Put it here, at the end of Repeat 2")
  expect tab.has_text(role(:status), "two deep") and tab.bounding_box(role(:status)).y >= 0.0
  tab.tap("Add a Turn")
  tab.tap("Put it here, at the very end")
  expect deck_on(tab) == "{nested_growth_said}, Turn 90 right"
}

test "a long deck scrolls while a card is held at its edge" {
  set_time_limit(120s)
  tab = open_tall()
  tab.resize(1280, 600)
  tab.click("Start with cards")
  for kind in ["Walk"] + List.filled(9, "Turn") { add_card(tab, kind) }
  tab.focus("Move walk 1")
  box = tab.bounding_box(css(".cards"))
  begin_dragging(tab, "Move walk 1", css(".cards"))
  tab.point_at(css(".cards"), 40.0, box.height - 4.0)
  expect becomes_true(10s, () => tab.count(css("#gap-10-0.aimed")) == 1)
  tab.pointer_up()
  expect deck_on(tab) == "Turn 90 right, ".repeat(9) + "Walk 30"
}

test "a dragged card is let go if another is removed meanwhile, and no other is moved for it" {
  set_time_limit(120s)
  tab = open_phone()
  tab.finger_down("Move walk 3", 20.0, 15.0)
  tab.finger_move(css("#gap-5-0"), 30.0, 10.0)
  expect tab.count(css(".towed")) == 1
  tab.press_in("Remove turn 2", "enter")
  expect tab.count(css(".towed")) == 0
  tab.finger_up()
  expect deck_on(tab) == nested_growth_said.replace(", Turn 90 right", "")
}
