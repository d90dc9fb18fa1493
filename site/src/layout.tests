// Looks at the page in windows of many sizes.
import test_tabs { BoundingBox, BrowserTab, css, open_blank_tab, open_tab }
import ./child { add_card, build_nested_growth, draw, picture }
import ./geometry { Point }
import ./shapes { on_grid }

with test_tabs

// This line gets the tortoise's longest speech.
fn open_at(width: Int, height: Int) -> BrowserTab {
  tab = open_tab("/")
  tab.set_frame_rate(4)
  draw(tab, on_grid("R20 U60 R35 U50 R50 U40 R65 U30", start: Point { x: 10.0, y: 180.0 }))
  tab.click("Skip to the end")
  tab.resize(width, height)
  tab
}

fn is_inside(inner: BoundingBox, outer: BoundingBox) -> Bool {
  inner.x >= outer.x
    and inner.y >= outer.y
    and inner.x + inner.width <= outer.x + outer.width
    and inner.y + inner.height <= outer.y + outer.height
}

test "a small, squarish window has room for the walk's buttons" {
  tab = open_at(600, 560)
  expect is_inside(tab.bounding_box(css(".playback")), tab.bounding_box(picture))
}

test "the longest speech fits its bubble on a narrow phone" {
  tab = open_at(320, 600)
  expect is_inside(tab.bounding_box(css(".speech span")), tab.bounding_box(css(".speech p")))
}

test "in any window there's room to draw, and nothing is cut off" {
  set_time_limit(120s)
  tab = open_at(1280, 800)
  for width in [320, 375, 430, 540, 600, 700, 900, 1280] {
    for height in [320, 520, 530, 700, 1000] {
      // No screen is this small both ways.
      if width < 540 and height < 520 { continue }
      tab.resize(width, height)
      stage = tab.bounding_box(picture)
      expect stage.width >= 230.0 and stage.height >= 170.0
      expect is_inside(tab.bounding_box(css(".playback")), stage)
      expect is_inside(tab.bounding_box(css(".speech span")), tab.bounding_box(css(".speech p")))
      expect not tab.overflows_horizontally(css("html"))
        and not tab.overflows_horizontally(css("section"))
    }
  }
}

fn is_focus_hidden(tab: BrowserTab) -> Bool {
  focus = tab.bounding_box(css(":focus"))
  focus.overlaps(tab.bounding_box(picture))
    or (tab.count(css(".tray :focus")) == 0 and focus.overlaps(tab.bounding_box(css(".tray"))))
}

test "Shift+Tab doesn't take the focus behind the picture" {
  set_time_limit(120s)
  tab = open_at(700, 600)
  tab.focus("How did you know?")
  for _ in 0..20 { tab.press("shift+tab") }
  expect not is_focus_hidden(tab)
}

test "each control of the cards can be seen when the keyboard reaches it, going either way" {
  set_time_limit(120s)
  (width, height) = each((360, 640), (700, 600), (640, 360))
  tab = open_at(width, height)
  window = BoundingBox { x: 0.0, y: 0.0, width: F64(width), height: F64(height) }
  (first, last) = ("Lower the starting direction", "How did you know?")
  tab.focus(first)
  for (key, end) in [("tab", last), ("shift+tab", first)] {
    while not tab.is_focused(end) {
      tab.press(key)
      expect tab.bounding_box(css(":focus")).overlaps(window) and not is_focus_hidden(tab)
    }
  }
}

fn open_built(width: Int, height: Int, has_touch: Bool = true) -> BrowserTab {
  tab = open_blank_tab()
  if has_touch { tab.add_touch_screen() }
  tab.visit("/")
  tab.set_frame_rate(4)
  tab.resize(width, height)
  build_nested_growth(tab)
  tab
}

test "the wordiest card can be read whole two Repeats deep, at any width" {
  set_time_limit(120s)
  tab = open_built(1280, 800, has_touch: each(true, false))
  add_card(tab, "Curve", whereabouts: "at the end of Repeat 2")
  tab.click("Grow move 3")
  tab.click("Move 3 gets longer")
  for width in [320, 340, 360, 375, 390, 412, 430, 450, 600, 1280] {
    tab.resize(width, 740)
    expect not tab.overflows_horizontally(
      css("html, section, .dial, .before, .after, .tray button")
    )
  }
}

test "a card that's carried by the keys stays in sight, and so does the whole of it once it's down" {
  set_time_limit(120s)
  (width, height) = each((360, 640), (1280, 600))
  tab = open_built(width, height)
  window = BoundingBox { x: 0.0, y: 0.0, width: F64(width), height: F64(height) }
  tab.press_in("Move walk 3", "enter")
  for _ in 0..5 {
    tab.press("up")
    expect is_inside(tab.bounding_box(css(":focus")), window) and not is_focus_hidden(tab)
  }

  tab.press("enter")
  card = tab.bounding_box(css("#card-1"))
  expect tab.is_focused("Move walk 1") and is_inside(card, window)
  expect not card.overlaps(tab.bounding_box(picture))
    and not card.overlaps(tab.bounding_box(css(".tray")))
}

test "a tap on the tray offers the gaps where the child has scrolled to" {
  set_time_limit(120s)
  tab = open_built(360, 740)
  tab.focus("Lower the repeats")
  tab.tap("Add a Turn")
  expect tab.count(css("#slot-4-1:focus, #slot-5-1:focus, #slot-5-0:focus")) == 0
  expect tab.count(css(".slot:focus")) == 1 and not is_focus_hidden(tab)
}
