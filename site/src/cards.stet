// The instruction cards. Each tells its parent what the child changed, and keeps nothing itself.
import icons { Icon }
import ./deck { Deck, end_of }
import ./dial { Dial }
import ./recipe { Angle, Card, Growth, Repeats, Stride, max_growth, max_repeats, max_steps }
import ./session
import ./tweaks { CardTweak }
import ./walker

live current = if walker.place is none { none } else { walker.move?.visit.card }

pub view Cards(deck: Deck) {
  <div class="slip start">
    <Dial
      name="the starting direction"
      number={deck.facing}
      low={0}
      high={360}
      on.change={session.change(:facing(value))}
    >
      <Icon name={icons.navigation_2} style.rotate="{deck.facing}deg"/>"Start facing"
      view after() { "degrees" }
    </Dial>
  </div>
  <Pile deck={deck} from={0} to={deck.slips.size} depth={0}/>
}

// The cards that one Repeat holds, or at a depth of 0 all of them.
view Pile(deck: Deck, from: Size, to: Size, depth: Int) {
  <ol class="deck">
    for at in from..to {
      slip = deck.slips.get(at) else continue
      if slip.depth != depth { continue }
      place = deck.number_of(at)
      <li>
        match slip.face {
          :card(card) => {
            <div
              class="slip {slip.face.kind().name}"
              aria-current={if @current == at { "step" } else { "false" }}
            >
              <Face
                card={card}
                place={place}
                can_grow={depth > 0 or card.grows()}
                on.change={session.change(:card(at, value))}
              />
            </div>
          }
          :repeat(repeats) => {
            <div class="loop">
              <div class="slip repeat"><RepeatDial repeats={repeats} place={place} at={at}/></div>
              <Pile deck={deck} from={at + 1} to={end_of(deck.slips, at)} depth={depth + 1}/>
            </div>
          }
        }
      </li>
    }
  </ol>
}

view RepeatDial(repeats: Repeats, place: Int, at: Size) {
  <Dial
    name={if place == 1 { "the repeats" } else { "the repeats of Repeat {place}" }}
    number={repeats}
    low={1}
    high={max_repeats}
    on.change={session.change(:repeats(at, value))}
  >
    <Icon name={icons.repeat}/>"Repeat"
    view after() {
      if repeats == 1 { "time" } else { "times" }
    }
  </Dial>
}

view Face(card: Card, place: Int, can_grow: Bool, on.change: CardTweak) {
  if card.stride() is some(stride) {
    <StrideDial stride={stride} place={place} can_grow={can_grow} on.change={on.change(value)}/>
  }
  if card.angle() is some(angle) {
    <AngleDial
      angle={angle}
      place={place}
      is_curve={card is :curve(_, _)}
      on.change={on.change(value)}
    />
  }
  if card.stride()?.growth is some(growth) {
    <GrowthDial growth={growth} place={place} on.change={on.change(value)}/>
  }
}

view StrideDial(stride: Stride, place: Int, can_grow: Bool, on.change: CardTweak) {
  <Dial
    name="the steps of move {place}"
    number={stride.steps}
    low={0}
    high={max_steps}
    on.change={on.change(:steps(value))}
  >
    <Icon name={icons.footprints}/>"Walk"
    view after() {
      if stride.steps == 1 { "step" } else { "steps" }
      if can_grow {
        <button
          class="word grow"
          aria-label="Grow move {place}"
          aria-pressed={stride.growth is not none}
          on.click={on.change(:toggle_growth)}
        >
          "grow"
        </button>
      }
    }
  </Dial>
}

view AngleDial(angle: Angle, place: Int, is_curve: Bool, on.change: CardTweak) {
  <Dial
    name="the degrees of move {place}"
    number={angle.degrees}
    low={0}
    high={360}
    on.change={on.change(:degrees(value))}
  >
    if is_curve {
      <Icon name={if angle.side == :left { icons.undo } else { icons.redo }}/>"curving"
    } else {
      <Icon name={if angle.side == :left { icons.corner_up_left } else { icons.corner_up_right }}/>
      "Turn"
    }
    view after() {
      "degrees"
      <button
        class="word"
        aria-label="Move {place} goes {angle.side.name}"
        on.click={on.change(:flip_side)}
      >
        {angle.side.name}
      </button>
    }
  </Dial>
}

view GrowthDial(growth: Growth, place: Int, on.change: CardTweak) {
  <Dial
    name="the growth of move {place}"
    number={growth.steps}
    low={0}
    high={max_growth}
    on.change={on.change(:extra_steps(value))}
  >
    <Icon name={icons.sprout}/>"each time"
    view after() {
      if growth.steps == 1 { "step" } else { "steps" }
      <button
        class="word"
        aria-label="Move {place} gets {growth.way.name}"
        on.click={on.change(:flip_way)}
      >
        {growth.way.name}
      </button>
    }
  </Dial>
}
