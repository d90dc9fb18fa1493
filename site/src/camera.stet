// Which part of the meadow is in view.
import ./geometry { Bounds, Point, paper }

// This is what the view takes in at a zoom of 1, which is the paper and a strip of grass.
const view_width = 260.0
const view_height = 200.0

// A larger zoom is farther away.
pub data Camera { middle: Point, zoom: F64 }

pub const home = Camera { middle: paper.middle(), zoom: 1.0 }

pub fn Camera.view_box(self) -> Text {
  (width, height) = (view_width * @zoom, view_height * @zoom)
  [@middle.x - width / 2.0, @middle.y - height / 2.0, width, height]
    .map(n => "{n.round_to(2)}")
    .join(" ")
}

// The point under a pixel of a stage of this size. The view is centered, and as large as will fit.
pub fn Camera.point_under(self, pixel: Point, stage: Point) -> Point {
  steps_per_pixel = max(view_width / stage.x, view_height / stage.y) * @zoom
  @middle + (pixel - stage / 2.0) * steps_per_pixel
}

// Takes in the paper and all that the tortoise has reached, with room for the tortoise itself.
pub fn Camera.framing(reach: Bounds) -> Camera {
  room = 0.055 * reach.diagonal()
  margin = Point { x: room, y: room }
  shown = paper.including(reach.low - margin).including(reach.high + margin)
  zoom = max(shown.width() / paper.width(), shown.height() / paper.height())
  Camera { middle: shown.middle(), zoom }
}

// Glides toward the target, and lands on it exactly.
pub fn Camera.toward(self, target: Camera, seconds: F64) -> Camera {
  gap = @middle.distance_to(target.middle) / view_width + (@zoom - target.zoom).abs()
  if gap < 0.001 * target.zoom { return target }
  share = 1.0 - (-5.0 * seconds).exp()
  Camera {
    middle: @middle + (target.middle - @middle) * share,
    zoom: @zoom + (target.zoom - @zoom) * share,
  }
}
