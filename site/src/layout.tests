// Looks at the page in windows of many sizes.
import test_tabs { BoundingBox, BrowserTab, css, open_blank_tab, open_tab, role, wait }
import ./child { add_card, build_nested_growth, deck_on, draw, picture }
import ./geometry { Point }
import ./shapes { on_grid }

with test_tabs

// This line gets the tortoise's longest speech.
fn open_at(width: Int, height: Int) -> BrowserTab {
  tab = open_tab("/")
  tab.set_frame_rate(4)
  draw(tab, on_grid("R20 U60 R35 U50 R50 U40 R65 U30", start: Point { x: 10.0, y: 180.0 }))
  tab.click("Skip to the end")
  tab.resize(width, height)
  tab
}

fn is_inside(inner: BoundingBox, outer: BoundingBox) -> Bool {
  inner.x >= outer.x
    and inner.y >= outer.y
    and inner.x + inner.width <= outer.x + outer.width
    and inner.y + inner.height <= outer.y + outer.height
}

test "a small, squarish window has room for the walk's buttons" {
  tab = open_at(600, 560)
  expect is_inside(tab.bounding_box(css(".playback")), tab.bounding_box(picture))
}

test "the longest speech fits its bubble on a narrow phone" {
  tab = open_at(320, 600)
  expect is_inside(tab.bounding_box(css(".speech span")), tab.bounding_box(css(".speech p")))
}

test "in any window there's room to draw, and nothing is cut off" {
  set_time_limit(120s)
  tab = open_at(1280, 800)
  for width in [320, 375, 430, 540, 600, 700, 900, 1280] {
    for height in [320, 520, 530, 700, 1000] {
      // No screen is this small both ways.
      if width < 540 and height < 520 { continue }
      tab.resize(width, height)
      stage = tab.bounding_box(picture)
      expect stage.width >= 230.0 and stage.height >= 170.0
      expect is_inside(tab.bounding_box(css(".playback")), stage)
      expect is_inside(tab.bounding_box(css(".speech span")), tab.bounding_box(css(".speech p")))
      expect not tab.overflows_horizontally(css("html"))
        and not tab.overflows_horizontally(css("section"))
    }
  }
}

fn is_focus_hidden(tab: BrowserTab) -> Bool {
  focus = tab.bounding_box(css(":focus"))
  focus.overlaps(tab.bounding_box(picture))
    or (tab.count(css(".tray :focus")) == 0 and focus.overlaps(tab.bounding_box(css(".tray"))))
}

test "Shift+Tab doesn't take the focus behind the picture" {
  set_time_limit(120s)
  tab = open_at(700, 600)
  tab.focus("How did you know?")
  for _ in 0..20 { tab.press("shift+tab") }
  expect not is_focus_hidden(tab)
}

test "each control of the cards can be seen when the keyboard reaches it, going either way" {
  set_time_limit(120s)
  (width, height) = each((360, 640), (700, 600), (640, 360))
  tab = open_at(width, height)
  window = BoundingBox { x: 0.0, y: 0.0, width: F64(width), height: F64(height) }
  (first, last) = ("Lower the starting direction", "How did you know?")
  tab.focus(first)
  for (key, end) in [("tab", last), ("shift+tab", first)] {
    while not tab.is_focused(end) {
      tab.press(key)
      expect tab.bounding_box(css(":focus")).overlaps(window) and not is_focus_hidden(tab)
    }
  }
}

fn open_built(width: Int, height: Int, has_touch: Bool = true) -> BrowserTab {
  tab = open_blank_tab()
  if has_touch { tab.add_touch_screen() }
  tab.visit("/")
  tab.set_frame_rate(4)
  tab.resize(width, height)
  build_nested_growth(tab)
  tab
}

test "the wordiest card can be read whole two Repeats deep, at any width" {
  set_time_limit(120s)
  tab = open_built(1280, 800, has_touch: each(true, false))
  add_card(tab, "Curve", whereabouts: "at the end of Repeat 2")
  tab.click("Grow move 3")
  tab.click("Move 3 gets longer")
  for width in [320, 340, 360, 375, 390, 412, 430, 450, 600, 1280] {
    tab.resize(width, 740)
    expect not tab.overflows_horizontally(
      css("html, section, .dial, .before, .after, .tray button")
    )
  }
}

test "a card that's carried by the keys stays in sight, and so does the whole of it once it's down" {
  set_time_limit(120s)
  (width, height) = each((360, 640), (1280, 600))
  tab = open_built(width, height)
  window = BoundingBox { x: 0.0, y: 0.0, width: F64(width), height: F64(height) }
  tab.press_in("Move walk 3", "enter")
  for _ in 0..5 {
    tab.press("up")
    expect is_inside(tab.bounding_box(css(":focus")), window) and not is_focus_hidden(tab)
  }

  tab.press("enter")
  card = tab.bounding_box(css("#card-0"))
  expect tab.is_focused("Move walk 1") and is_inside(card, window)
  expect not card.overlaps(tab.bounding_box(picture))
    and not card.overlaps(tab.bounding_box(css(".tray")))
}

test "a tap on the tray offers the gaps where the child has scrolled to" {
  set_time_limit(120s)
  tab = open_built(360, 740)
  tab.focus("Lower the repeats")
  tab.tap("Add a Turn")
  expect tab.count(css("#slot-4-1:focus, #slot-5-1:focus, #slot-5-0:focus")) == 0
  expect tab.count(css(".slot:focus")) == 1 and not is_focus_hidden(tab)
}

test "on a phone a finger makes a twin, and can still move that card's sliders and press its bin" {
  set_time_limit(120s)
  tab = open_built(360, 740)
  tab.tap("Twin Repeat 2")
  expect tab.count(css(".slip")) == 9
    and not tab.overflows_horizontally(css("html, section, .slip, .dial, .before, .after, .twin"))

  // A slow press doesn't lift the card.
  tab.focus("Twin walk 1")
  tab.finger_down("Twin walk 1", 30.0, 15.0)
  wait(1s)
  expect tab.count(css(".towed")) == 0
  tab.finger_up()
  ten = "Walk 10 each time 5 longer"
  rest = "Turn 90 right], Repeat 3 [{ten}, Turn 90 right], Walk 40 each time 20 longer]"
  expect deck_on(tab) == "Repeat 2 [Repeat 3 [{ten}, {ten}, {rest}"

  for name in ["Slide the steps of move 1", "Slide the growth of move 1"] {
    tab.focus(name)
    tab.finger_down(name, 20.0, 14.0)
    tab.finger_move(name, tab.bounding_box(name).width + 5.0, 14.0)
    tab.finger_up()
  }

  expect deck_on(tab) == "Repeat 2 [Repeat 3 [Walk 300 each time 60 longer, {ten}, {rest}"
  tab.tap("Remove walk 1")
  expect deck_on(tab) == "Repeat 2 [Repeat 3 [{ten}, {rest}"
}

test "Twin is clear of the slider and far from the bin, and a finger gets a slider of full width" {
  set_time_limit(120s)
  has_touch = each(true, false)
  tab = open_built(1280, 800, has_touch: has_touch)
  for width in [320, 360, 412, 430, 1280] {
    tab.resize(width, 740)
    for (name, number) in [("Repeat 1", "the repeats"), ("turn 2", "the degrees of move 2")] {
      [grip, twin, bin, slider] = [
        "Move {name}",
        "Twin {name}",
        "Remove {name}",
        "Slide {number}",
      ].map(label => tab.bounding_box(label)) else panic("there are four")
      expect not twin.overlaps(grip) and not [grip, twin, bin].any(tool => tool.overlaps(slider))
      expect bin.x - (twin.x + twin.width) >= 30.0
      expect slider.width >= (if has_touch { bin.x + bin.width - grip.x - 10.0 } else { 160.0 })
    }
  }
}

test "a twin is brought into sight, even from below a long Repeat" {
  set_time_limit(120s)
  (width, height) = each((360, 640), (1280, 600))
  tab = open_built(width, height)
  window = BoundingBox { x: 0.0, y: 0.0, width: F64(width), height: F64(height) }
  for (name, twin) in [("Repeat 1", 5), ("walk 1", 3)] {
    // The page drops a quick second tap if another button has come under the finger.
    wait(1s)
    tab.tap("Twin {name}")
    card = tab.bounding_box(css("#card-{twin}"))
    expect tab.is_focused(css("#grip-{twin}")) and is_inside(card, window)
    expect not [picture, css(".tray"), role(:status)].any(
      cover => card.overlaps(tab.bounding_box(cover))
    )
  }
}
