// Looks at the page in windows of many sizes.
import test_tabs { BoundingBox, BrowserTab, css, open_tab }
import ./child { draw, picture }
import ./geometry { Point }
import ./shapes { on_grid }

with test_tabs

// This line gets the tortoise's longest speech.
fn open_at(width: Int, height: Int) -> BrowserTab {
  tab = open_tab("/")
  draw(tab, on_grid("R20 U60 R35 U50 R50 U40 R65 U30", start: Point { x: 10.0, y: 180.0 }))
  tab.click("Skip to the end")
  tab.resize(width, height)
  tab
}

fn is_inside(inner: BoundingBox, outer: BoundingBox) -> Bool {
  inner.x >= outer.x
    and inner.y >= outer.y
    and inner.x + inner.width <= outer.x + outer.width
    and inner.y + inner.height <= outer.y + outer.height
}

test "a small, squarish window has room for the walk's buttons" {
  tab = open_at(600, 560)
  expect is_inside(tab.bounding_box(css(".playback")), tab.bounding_box(picture))
}

test "the longest speech fits its bubble on a narrow phone" {
  tab = open_at(320, 600)
  expect is_inside(tab.bounding_box(css(".speech span")), tab.bounding_box(css(".speech p")))
}
