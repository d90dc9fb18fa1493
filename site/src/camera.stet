// Which part of the meadow is in view.
import ./geometry { Point, paper }

// This is what the view takes in at a zoom of 1, which is the paper and a strip of grass.
const view_width = 260.0
const view_height = 200.0

// A larger zoom is farther away.
pub data Camera { middle: Point, zoom: F64 }

pub const home = Camera { middle: paper.middle(), zoom: 1.0 }

pub fn Camera.view_box(self) -> Text {
  (width, height) = (view_width * @zoom, view_height * @zoom)
  [@middle.x - width / 2.0, @middle.y - height / 2.0, width, height]
    .map(n => "{n.round_to(2)}")
    .join(" ")
}

// The point under a pixel of a stage of this size. The view is centered, and as large as will fit.
pub fn Camera.point_under(self, pixel: Point, stage: Point) -> Point {
  steps_per_pixel = max(view_width / stage.x, view_height / stage.y) * @zoom
  @middle + (pixel - stage / 2.0) * steps_per_pixel
}
