// Walks the tortoise along its trail, and keeps it in view.
import ./camera { Camera, home }
import ./geometry { Arc, Bounds }
import ./moves { Move }
import ./pencil
import ./session
import ./stroll { Progress, reach_by_leg }

const hurry = 5.0

// This is none when the tortoise is at the end of its trail.
pub var progress: Progress? = none
pub var is_paused = false
pub var is_hurrying = false
pub var camera = home

pub live is_walking = @progress is not none and not @is_paused and not pencil.is_drawing

// The legs before this one are finished.
pub live leg_index = @progress?.leg else max(session.legs.size - 1, 0)
pub live move: Move? = session.legs.get(@leg_index)?.move

// The part of that leg that has been walked. The tortoise is at its end.
pub live stretch: Arc? = session.legs.get(@leg_index)?.arc.up_to(@progress?.share else 1.0)

live reaches = reach_by_leg(session.legs)
live wanted_camera = framing()

fn framing() -> Camera {
  walked = @stretch else return home
  if @progress is none { return Camera.framing(@reaches[@leg_index]) }
  behind = if @leg_index == 0 { Bounds.around([walked.start]) } else { @reaches[@leg_index - 1] }
  Camera.framing(behind.including(walked.end()))
}

fn prefers_stillness() -> Bool { Window.matches_media("(prefers-reduced-motion: reduce)") }

// Sets off on a new line, from close up.
pub fn set_off() {
  @camera = home
  if prefers_stillness() { skip_to_end() } else { start_over() }
}

pub fn start_over() {
  @progress = Progress {}
  @is_paused = false
}

pub fn skip_to_end() { @progress = none }
pub fn toggle_pause() { @is_paused = not @is_paused }
pub fn toggle_hurry() { @is_hurrying = not @is_hurrying }

task animate {
  run while @is_walking or @camera != @wanted_camera

  var last_frame = await Window.next_frame()
  loop {
    now = await Window.next_frame()

    // A hidden tab gets no frames, so a long gap counts as a short one.
    pace = if @is_hurrying { hurry } else { 1.0 }
    seconds = pace * min(now - last_frame, 100.0) / 1000.0
    last_frame = now
    if @is_walking {
      @progress = @progress?.after(seconds, session.legs, @camera.zoom)
    }

    @camera = if prefers_stillness() {
      @wanted_camera
    } else {
      @camera.toward(@wanted_camera, seconds)
    }
  }
}
