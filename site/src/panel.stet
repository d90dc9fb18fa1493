// The column beside the picture, where the tortoise speaks and shows its cards.
import icons { Icon }
import ./cards { Cards }
import ./carrying
import ./deck { deck_of }
import ./escape { grown_to_escape, repeated_anyway }
import ./explanation { Explanation }
import ./pencil
import ./session
import ./speech { describe, explain }
import ./timeline { Scene }
import ./tortoise { Tortoise }
import ./tray { Towed, Tray }

live words = if pencil.is_drawing {
  "I'm watching…"
} else if pencil.was_too_short {
  "That's too short for me. Press down, and draw a longer line without letting go."
} else if session.refusal is some(refusal) {
  explain(refusal)
} else if carrying.is_dragged {
  "Where shall it go? Let go when the green line is there."
} else if carrying.load is not none {
  "Where shall it go? Pick a space, or use the arrow keys and Enter."
} else if session.scene is some(scene) {
  describe(scene.deck, scene.drawing?.finding)
} else {
  "Draw me the start of a pattern, all in one line. I'll work out the rest!"
}

fn start_with_cards() {
  session.start_with_cards()
  carrying.focus_place()
}

pub view Panel() {
  <aside>
    <div class="speech" class.refusing={session.refusal is not none}>
      <svg viewBox="-12 -13 24 24" aria-hidden="true">
        <g transform="rotate(40)"><Tortoise/></g>
      </svg>
      <p role="status"><span>{@words}</span></p>
    </div>
    if session.scene is some(scene) {
      <div
        class="workbench"
        inert={pencil.is_drawing}
        on.touchmove={if carrying.is_dragged { event.prevent_default() }}
      >
        <section class="cards" aria-label="The cards" tabindex="-1">
          <Cards deck={scene.deck}/>
        </section>
        <Tray/>
      </div>
      <Towed/>
      <Ideas scene={scene}/>
    } else {
      <div class="ideas" inert={pencil.is_drawing}>
        <button on.click={start_with_cards()}><Icon name={icons.layers}/>"Start with cards"</button>
      </div>
      <HowToPlay/>
    }
  </aside>
}

view Ideas(scene: Scene) {
  var is_explaining = false
  live plain = scene.deck.as_recipe()
  live grown = if @plain is some(recipe) { grown_to_escape(recipe, scene.start()) } else { none }
  live repeated = if @plain is some(recipe) { repeated_anyway(recipe, scene.start()) } else { none }

  <div class="ideas" inert={pencil.is_drawing}>
    if @grown is some(recipe) {
      <button class="primary" on.click={session.set_recipe(recipe)}>
        <Icon name={icons.sprout}/>"Help me escape"
      </button>
    }
    if @repeated is some(recipe) {
      <button class="primary" on.click={session.set_recipe(recipe)}>
        <Icon name={icons.repeat}/>"Repeat it anyway"
      </button>
    }
    if scene.drawing is some(drawing) {
      if scene.deck != deck_of(drawing.finding.recipe) {
        <button on.click={session.set_recipe(drawing.finding.recipe)}>
          <Icon name={icons.rotate_ccw}/>"Put the cards back"
        </button>
      }
      <button on.click={@is_explaining = true}>
        <Icon name={icons.lightbulb}/>"How did you know?"
      </button>
    }
  </div>
  if @is_explaining and scene.drawing is some(drawing) {
    <Explanation line={drawing.line} finding={drawing.finding} on.close={@is_explaining = false}/>
  }
}

view HowToPlay() {
  <ol class="how">
    <li>
      <Icon name={icons.pencil}/>
      <p><b>"You draw"</b>"Stairs, a star, a spiral… Do it a few times over. Wobbly is fine."</p>
    </li>
    <li>
      <Icon name={icons.layers}/>
      <p>
        <b>"The tortoise thinks"</b>"It finds the part that repeats, and writes it on a few cards."
      </p>
    </li>
    <li>
      <Icon name={icons.footprints}/>
      <p>
        <b>"Off it goes"</b>
        "It follows the cards right off the page. Change a number, and see what happens."
      </p>
    </li>
  </ol>
}
