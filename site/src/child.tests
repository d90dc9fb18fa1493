// What a child does to the page, and how a test reads the picture back.
import test_tabs { BrowserTab, css }
import ./geometry { Point }

pub const picture = css("svg.picture")

// The left, top, width and height of what's in view.
pub fn view_of(tab: BrowserTab) -> List<F64> {
  (tab.attribute(picture, "viewBox") else "").words().list().filter_map(word => word.to_float())
}

// Points at the spot on the screen where this point is while the paper is close up.
pub fn move_to(tab: BrowserTab, point: Point) {
  [left, top, width, _] = view_of(tab) else panic("the picture has no viewBox")
  zoom = width / 260.0
  tab.point_at(picture, left + (point.x + 10.0) * zoom, top + (point.y + 10.0) * zoom)
}

// Draws a stroke, and keeps the button down.
pub fn begin_drawing(tab: BrowserTab, stroke: [Point]) {
  move_to(tab, stroke[0])
  tab.pointer_down()
  for point in stroke[1..] { move_to(tab, point) }
}

pub fn draw(tab: BrowserTab, stroke: [Point]) {
  begin_drawing(tab, stroke)
  tab.pointer_up()
}

// The end of each line or arc in a path, to the nearest step.
pub fn corners_of(tab: BrowserTab, selector: Str) -> List<(Int, Int)> {
  path = tab.attribute(css(selector), "d") else ""
  commands = path.replace("M", ";M ").replace("L", ";L ").replace("A", ";A ").split(';').list()
  commands.filter(command => command.starts_with("L") or command.starts_with("A")).map(command => {
    numbers = command.words().list().filter_map(word => word.to_float()?.round().to_int())
    (numbers[numbers.size - 2], numbers[numbers.size - 1])
  })
}

// The corners of each round's part of the trail.
pub fn trail_of(tab: BrowserTab) -> List<List<(Int, Int)>> {
  List.filled_by(
    tab.count(css(".trail path")),
    i => corners_of(tab, ".trail path:nth-child({i + 1})"),
  )
}

// Where the tortoise is and which way it faces, to the nearest step and degree.
pub fn tortoise_of(tab: BrowserTab) -> (Int, Int, Int) {
  transform = tab.attribute(css(".tortoise"), "transform") else ""
  words = transform.replace("(", " ").replace(")", " ").words().list()
  [x, y, bearing, _] = words.filter_map(word => word.to_float()?.round().to_int())
    else panic("the tortoise's transform has another form")
  (x, y, bearing.floor_mod(360))
}
