// What a child does to the page, and how a test reads the picture back.
import test_tabs { BrowserTab, css, open_tab }
import ./geometry { Point }
import ./shapes { stairs }

pub const picture = css("svg.picture")

// A low frame rate keeps a test quick, if it doesn't watch the tortoise walk.
pub fn open_paper(frame_rate: Int = 1) -> BrowserTab {
  tab = open_tab("/")
  tab.set_frame_rate(frame_rate)
  tab
}

// The left, top, width and height of what's in view.
pub fn view_of(tab: BrowserTab) -> List<F64> {
  (tab.attribute(picture, "viewBox") else "").words().list().filter_map(word => word.to_float())
}

// Points at the spot on the screen where this point is while the paper is close up.
pub fn move_to(tab: BrowserTab, point: Point) {
  [left, top, width, _] = view_of(tab) else panic("the picture has no viewBox")
  zoom = width / 260.0
  tab.point_at(picture, left + (point.x + 10.0) * zoom, top + (point.y + 10.0) * zoom)
}

// Draws a stroke, and keeps the button down.
pub fn begin_drawing(tab: BrowserTab, stroke: [Point]) {
  move_to(tab, stroke[0])
  tab.pointer_down()
  for point in stroke[1..] { move_to(tab, point) }
}

pub fn draw(tab: BrowserTab, stroke: [Point]) {
  begin_drawing(tab, stroke)
  tab.pointer_up()
}

pub fn open_stairs() -> BrowserTab {
  tab = open_tab("/")
  draw(tab, stairs())
  tab
}

// The end of each line or arc in a path, to the nearest step.
pub fn corners_of(tab: BrowserTab, selector: Str) -> List<(Int, Int)> {
  path = tab.attribute(css(selector), "d") else ""
  commands = path.replace("M", ";M ").replace("L", ";L ").replace("A", ";A ").split(';').list()
  commands.filter(command => command.starts_with("L") or command.starts_with("A")).map(command => {
    numbers = command.words().list().filter_map(word => word.to_float()?.round().to_int())
    (numbers[numbers.size - 2], numbers[numbers.size - 1])
  })
}

// The corners of each round's part of the trail.
pub fn trail_of(tab: BrowserTab) -> List<List<(Int, Int)>> {
  List.filled_by(
    tab.count(css(".trail path")),
    i => corners_of(tab, ".trail path:nth-child({i + 1})"),
  )
}

// Where the tortoise is and which way it faces, to the nearest step and degree.
pub fn tortoise_of(tab: BrowserTab) -> (Int, Int, Int) {
  transform = tab.attribute(css(".tortoise"), "transform") else ""
  words = transform.replace("(", " ").replace(")", " ").words().list()
  [x, y, bearing, _] = words.filter_map(word => word.to_float()?.round().to_int())
    else panic("the tortoise's transform has another form")
  (x, y, bearing.floor_mod(360))
}

// The corners of the whole trail, as steps to the right of the paper's middle and above it.
pub fn corners_from_middle(tab: BrowserTab) -> List<(Int, Int)> {
  trail_of(tab).flat_map(corners => corners).map(((x, y)) => (x - 120, 90 - y))
}

pub fn walks_on(tab: BrowserTab) -> List<Int> {
  corners = [(0, 0)] + corners_from_middle(tab)
  List.filled_by(corners.size - 1, i => {
    (corners[i + 1].0 - corners[i].0).abs() + (corners[i + 1].1 - corners[i].1).abs()
  })
}

// Reads the cards below Start off the page. Square brackets show what a Repeat holds.
pub fn deck_on(tab: BrowserTab) -> Text {
  var words = "", open = 0
  for at in 0..tab.count(css(".grip")) {
    is_repeat = tab.count(css(".repeat > #grip-{at}")) == 1
    depth = tab.count(css(".held #grip-{at}")) + tab.count(css(".held .held #grip-{at}"))
    words.add("]".repeat(open - depth))
    if at > 0 and not words.ends_with("[") { words.add(", ") }
    lines = List.filled_by(tab.count(css("#grip-{at} ~ .dial")), i => {
      dial = "#grip-{at} ~ .dial:nth-of-type({i + 1})"
      said = tab.texts(css("{dial} .before")) + [tab.value(css("{dial} .stepper input"))]
      (said + tab.texts(css("{dial} .word:not(.grow)"))).join(" ")
    })

    words.add(lines.join(" ") + if is_repeat { " [" } else { "" })
    open = if is_repeat { depth + 1 } else { depth }
  }

  words + "]".repeat(open)
}

pub fn tab_to(tab: BrowserTab, target: Str) {
  for _ in 0..20 {
    if not tab.is_focused(target) { tab.press("tab") }
  }

  expect tab.is_focused(target)
}

pub fn press_all(tab: BrowserTab, keys: Str) {
  for key in keys.words() { tab.press(key) }
}

pub fn add_card(tab: BrowserTab, kind: Str, whereabouts: Str = "at the very end") {
  tab.click("Add a {kind}")
  tab.click("Put it here, {whereabouts}")
}

pub fn move_card(tab: BrowserTab, name: Str, whereabouts: Str) {
  tab.click("Move {name}")
  tab.click("Put it here, {whereabouts}")
}

pub const nested_growth_said =
  "Repeat 2 [Repeat 3 [Walk 10 each time 5 longer, Turn 90 right], Walk 40 each time 20 longer]"

pub fn build_nested_growth(tab: BrowserTab) {
  tab.click("Start with cards")
  add_card(tab, "Repeat")
  add_card(tab, "Repeat", whereabouts: "at the end of Repeat 1")
  tab.type("the repeats of Repeat 2", "3")
  add_card(tab, "Walk", whereabouts: "at the end of Repeat 2")
  add_card(tab, "Turn", whereabouts: "at the end of Repeat 2")
  add_card(tab, "Walk", whereabouts: "at the end of Repeat 1")
  for (ordinal, steps, growth) in [(1, 10, 5), (3, 40, 20)] {
    tab.type("the steps of move {ordinal}", "{steps}")
    tab.click("Grow move {ordinal}")
    tab.type("the growth of move {ordinal}", "{growth}")
  }
}

// Drags with the mouse, to the middle of the target.
pub fn begin_dragging(tab: BrowserTab, handle: Str, to: Str) {
  tab.point_at(handle, 10.0, 10.0)
  tab.pointer_down()
  tab.point_at(handle, 20.0, 20.0)
  box = tab.bounding_box(to)
  tab.point_at(to, box.width / 2.0, box.height / 2.0)
}

pub fn drag(tab: BrowserTab, handle: Str, to: Str) {
  begin_dragging(tab, handle, to)
  tab.pointer_up()
}
