// The line that's being drawn. What was on the paper is kept until a new line is finished, so a tap
// or an interrupted stroke loses nothing.
import ./camera
import ./examples { Example }
import ./geometry { Point }
import ./line { Line }
import ./session

// The pencil runs out after this many steps, which keeps the search for a pattern quick.
const most_ink = 3000.0

// A press has to move this many steps before it counts as drawing.
const least_ink = 3.0

pub var stroke: List<Point> = []
pub var was_too_short = false
var ink = 0.0
var pointer: Int? = none

pub live is_drawing = @ink >= least_ink

// The hint about a short line gives way to what the tortoise was saying before.
task forget_slip {
  run while @was_too_short

  await sleep(4s)
  drop_hint()
}

pub fn drop_hint() { @was_too_short = false }

// A second finger is ignored. The same pointer can only press again if its release was missed.
pub fn press(event: PointerEvent) {
  if event.button != 0 or (@pointer is some(held) and held != event.id) { return }
  drop()
  @pointer = event.id
  add(point_of(event))
}

pub fn drag(event: PointerEvent) {
  if @pointer != event.id { return }
  add(point_of(event))
  if @ink >= most_ink { finish() }
}

pub fn lift(event: PointerEvent) {
  if @pointer == event.id { finish() }
}

pub fn interrupt(event: PointerEvent) {
  if @pointer == event.id { drop() }
}

// Draws an example over about a second, just as if the child were drawing it.
pub action borrow(example: Example) {
  restart if running

  clear()
  points = example.stroke()
  for burst in points.chunks(points.size.ceil_div(40)).map(chunk => chunk.list()) {
    for point in burst { add(point) }
    await sleep(25ms)
  }

  finish()
}

// Forgets the line that's being drawn, whoever is drawing it.
pub fn drop() {
  borrow.stop()
  clear()
}

fn clear() {
  @stroke = []
  @ink = 0.0
  @pointer = none
  @was_too_short = false
}

// A line is always drawn with the paper close up, wherever the camera had got to.
fn point_of(event: PointerEvent) -> Point {
  camera.home.point_under(
    Point { x: event.x, y: event.y },
    Point { x: event.width, y: event.height },
  )
}

fn add(point: Point) {
  if @stroke.last() is some(last) { @ink += last.distance_to(point) }
  @stroke.push(point)
}

fn finish() {
  found = Line.from_stroke(@stroke)
  clear()
  if found is some(line) { session.study(line) } else { @was_too_short = true }
}
