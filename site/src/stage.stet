// The picture, which is also where the child draws.
import ./camera
import ./paths { arc_path, line_path }
import ./pencil
import ./scenery { Meadow, Paper }
import ./session

pub view Stage() {
  <svg
    class="picture"
    role="img"
    aria-label="The paper"
    viewBox={camera.home.view_box()}
    on.pointerdown={pencil.press(event)}
    on.pointermove={pencil.drag(event)}
    on.pointerup={pencil.lift(event)}
    on.pointercancel={pencil.interrupt(event)}
  >
    <Meadow/>
    <Paper/>
    if pencil.is_drawing {
      <path class="sketch fresh" d={line_path(pencil.stroke)}/>
    } else if session.scene is some(scene) {
      <path class="sketch" d={line_path(scene.line.points)}/>
      <path class="trail" d={session.legs.map(leg => arc_path(leg.arc)).join("")}/>
    }
  </svg>
}
