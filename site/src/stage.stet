// The picture, which is also where the child draws.
import ./camera { home }
import ./examples { Example }
import ./geometry { Arc, Point }
import ./paths { arc_path, line_path, round_color, stripes_of, trail_path }
import ./pencil
import ./scenery { Meadow, Paper }
import ./session
import ./timeline { Drawing, Scene }
import ./tortoise { Tortoise }
import ./walker

// The tortoise watches from here until it has some cards.
const waiting_spot = Arc {
  start: Point { x: 22.0, y: 160.0 },
  bearing: 50.0,
  length: 0.0,
  bend: 0.0,
}

// It stands here if its cards have no moves.
fn starting_spot(scene: Scene) -> Arc {
  Arc { start: scene.start(), bearing: F64(scene.deck.facing), length: 0.0, bend: 0.0 }
}

pub view Stage() {
  live camera = if pencil.is_drawing { home } else { walker.camera }

  <svg
    class="picture"
    role="img"
    aria-label="The paper"
    viewBox={@camera.view_box()}
    on.pointerdown={pencil.press(event)}
    on.pointermove={pencil.drag(event)}
    on.pointerup={pencil.lift(event)}
    on.pointercancel={pencil.interrupt(event)}
  >
    <Meadow/>
    <Paper/>
    if not pencil.is_drawing and session.scene is some(scene) {
      if scene.drawing is some(drawing) { <Sketch drawing={drawing}/> }
      <Trail/>
      <Walker stretch={walker.stretch else starting_spot(scene)} zoom={@camera.zoom}/>
    } else {
      if not pencil.is_drawing { <Invitation/> }
      <Walker stretch={waiting_spot} zoom={1.0}/>
      if pencil.is_drawing { <path class="sketch fresh" d={line_path(pencil.stroke)}/> }
    }
  </svg>
}

// Faint doodles on the blank paper show what kind of thing to draw.
view Invitation() {
  <g class="invitation">
    for (example, x) in [(Example.stairs, -17), (Example.star, 55), (Example.spiral, 131)]
        key example {
      <path
        pathLength="1"
        transform="translate({x} 28) scale(0.48)"
        d={line_path(example.stroke())}
      />
    }
    <text x="120" y="132">"Draw here!"</text>
  </g>
}

// The dots show where the tortoise cut the line.
view Sketch(drawing: Drawing) {
  <path class="sketch" d={line_path(drawing.line.points)}/>
  if drawing.finding.winner is some(winner) {
    for i, piece in winner.pieces key i {
      <circle class="cut" cx={piece.end().x} cy={piece.end().y} r="2"/>
    }
  }
}

// Each round has a color of its own, so that the child can see what repeats.
view Trail() {
  live stripes = stripes_of(session.legs)
  live finished = max(@stripes.partition_point(stripe => stripe.from <= walker.leg_index) - 1, 0)
  live begun = trail_path(session.legs[(@stripes.get(@finished)?.from else 0)..walker.leg_index])

  <g class="trail">
    for i in 0..@finished {
      <path stroke={round_color(i)} d={@stripes.get(i)?.path}/>
    }
    if walker.stretch is some(stretch) {
      <path stroke={round_color(@finished)} d={@begun + arc_path(stretch)}/>
    }
  </g>
}

// The tortoise shrinks less than the meadow does, so that it's never lost from sight.
view Walker(stretch: Arc, zoom: F64) {
  live at = stretch.end()
  live size = zoom * max(zoom.pow(-0.3), 0.65)
  live stride = (0.3 * stretch.length / zoom + 0.06 * stretch.bend).sin()

  <g
    class="tortoise"
    transform="translate({@at.x.round_to(2)} {@at.y.round_to(2)}) rotate({stretch.end_bearing().round_to(1)}) scale({@size.round_to(3)})"
  >
    <Tortoise stride={@stride}/>
  </g>
}
