// The column beside the picture, where the tortoise speaks and shows its cards.
import ./cards { Cards }
import ./pencil
import ./session
import ./speech { describe }
import ./tortoise { Tortoise }

live words = if pencil.is_drawing {
  "I'm watching…"
} else if pencil.was_too_short {
  "That's too short for me. Press down, and draw a longer line without letting go."
} else if session.scene is some(scene) {
  describe(scene.recipe, scene.finding.recipe)
} else {
  "Draw me the start of a pattern, all in one line. I'll work out the rest!"
}

pub view Panel() {
  <aside>
    <div class="speech">
      <svg viewBox="-12 -13 24 24" aria-hidden="true">
        <g transform="rotate(40)"><Tortoise/></g>
      </svg>
      <p role="status">{@words}</p>
    </div>
    if session.scene is some(scene) {
      <section aria-label="The cards" inert={pencil.is_drawing}>
        <Cards recipe={scene.recipe}/>
      </section>
    }
  </aside>
}
