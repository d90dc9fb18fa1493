// The buttons that pause and hurry the tortoise, and its count of each Repeat that it's in.
import icons { Icon }
import ./pencil
import ./session
import ./walker

pub view Playback() {
  scene = session.scene else return
  move = walker.move else return

  if pencil.is_drawing { return }

  <div class="counters">
    for i, within in [move.visit.outer, move.visit.inner] key i {
      if within is some(round) and scene.deck.slips[round.repeat].face is :repeat(repeats) {
        <p class="counter">"Repeat {round.index + 1} of {repeats}"</p>
      }
    }
  </div>
  <div class="playback" role="group" aria-label="The walk">
    <button
      class="primary"
      on.click={if walker.progress is none { walker.start_over() } else { walker.toggle_pause() }}
    >
      if walker.progress is none {
        <Icon name={icons.rotate_ccw}/>"Walk again"
      } else if walker.is_paused {
        <Icon name={icons.play}/>"Walk"
      } else {
        <Icon name={icons.pause}/>"Pause"
      }
    </button>
    <button
      class="icon ghost"
      aria-label="Hurry"
      data-tip="Hurry"
      aria-pressed={walker.is_hurrying}
      on.click={walker.toggle_hurry()}
    >
      <Icon name={icons.rabbit}/>
    </button>
    <button
      class="icon ghost"
      aria-label="Skip to the end"
      data-tip="Skip to the end"
      disabled={walker.progress is none}
      on.click={walker.skip_to_end()}
    >
      <Icon name={icons.skip_forward}/>
    </button>
  </div>
}
