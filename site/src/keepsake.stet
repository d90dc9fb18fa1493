// The whole trail as a picture to keep.
import ./paths { box_around, round_color, stripes_of }
import ./geometry { Bounds }
import ./trail { Leg, waypoints }

// Only numbers and the page's own colors go into the file, so there's nothing to escape.
pub fn picture_file(legs: [Leg]) -> Text {
  points = waypoints(legs)
  width = (max(Bounds.around(points).diagonal(), 100.0) / 250.0).round_to(2)
  var file = "<svg xmlns='http://www.w3.org/2000/svg' viewBox='{box_around(points)}' fill='none'"
    + " stroke-width='{width}' stroke-linecap='round' stroke-linejoin='round'>\n"
  for i, stripe in stripes_of(legs) {
    file.add("<path stroke='{round_color(i)}' d='{stripe.path}'/>\n")
  }

  file + "</svg>\n"
}
