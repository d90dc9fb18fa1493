// The column beside the picture, where the tortoise speaks and shows its cards.
import icons { Icon }
import ./cards { Cards }
import ./pencil
import ./session
import ./speech { describe }
import ./tortoise { Tortoise }

live words = if pencil.is_drawing {
  "I'm watching…"
} else if pencil.was_too_short {
  "That's too short for me. Press down, and draw a longer line without letting go."
} else if session.scene is some(scene) {
  describe(scene.recipe, scene.finding.recipe)
} else {
  "Draw me the start of a pattern, all in one line. I'll work out the rest!"
}

pub view Panel() {
  <aside>
    <div class="speech">
      <svg viewBox="-12 -13 24 24" aria-hidden="true">
        <g transform="rotate(40)"><Tortoise/></g>
      </svg>
      <p role="status">{@words}</p>
    </div>
    if session.scene is some(scene) {
      <section aria-label="The cards" inert={pencil.is_drawing}>
        <Cards recipe={scene.recipe}/>
      </section>
    } else {
      <HowToPlay/>
    }
  </aside>
}

view HowToPlay() {
  <ol class="how">
    <li>
      <Icon name={icons.pencil}/>
      <p><b>"You draw"</b>"Stairs, a star, a spiral… Do it a few times over. Wobbly is fine."</p>
    </li>
    <li>
      <Icon name={icons.layers}/>
      <p>
        <b>"The tortoise thinks"</b>"It finds the part that repeats, and writes it on a few cards."
      </p>
    </li>
    <li>
      <Icon name={icons.footprints}/>
      <p>
        <b>"Off it goes"</b>
        "It follows the cards right off the page. Change a number, and see what happens."
      </p>
    </li>
  </ol>
}
