// The instruction cards. Each tells its parent what the child changed, and keeps nothing itself.
import icons { Icon }
import ./dial { Dial }
import ./recipe { Angle, Card, Growth, Recipe, Stride, max_growth, max_repeats, max_steps }
import ./session
import ./tweaks { CardTweak }
import ./walker

pub view Cards(recipe: Recipe) {
  <div class="slip start">
    <Dial
      name="the starting direction"
      number={recipe.facing}
      low={0}
      high={360}
      on.change={session.change(:facing(value))}
    >
      <Icon name={icons.navigation_2} style.rotate="{recipe.facing}deg"/>"Start facing"
      view after() { "degrees" }
    </Dial>
  </div>
  if recipe.repeats is some(repeats) {
    <div class="loop">
      <div class="slip repeat">
        <Dial
          name="the repeats"
          number={repeats}
          low={1}
          high={max_repeats}
          on.change={session.change(:repeats(value))}
        >
          <Icon name={icons.repeat}/>"Repeat"
          view after() {
            if repeats == 1 { "time" } else { "times" }
          }
        </Dial>
      </div>
      <Deck cards={recipe.cards} can_grow={true}/>
    </div>
  } else {
    <Deck cards={recipe.cards} can_grow={false}/>
  }
}

view Deck(cards: [Card], can_grow: Bool) {
  live current = if walker.place is none { none } else { walker.move?.visit.card }

  <ol class="deck">
    for i, card in cards key i {
      <li
        class="slip {card_class(card)}"
        aria-current={if @current == (if can_grow { i + 1 } else { i }) { "step" } else { "false" }}
      >
        <Face
          card={card}
          place={i + 1}
          can_grow={can_grow}
          on.change={session.change(:card(i, value))}
        />
      </li>
    }
  </ol>
}

fn card_class(card: Card) -> Literal {
  match card {
    :walk(_) => "walk"
    :curve(_, _) => "curve"
    :turn(_) => "turn"
  }
}

view Face(card: Card, place: Int, can_grow: Bool, on.change: CardTweak) {
  if card.stride() is some(stride) {
    <StrideDial stride={stride} place={place} can_grow={can_grow} on.change={on.change(value)}/>
  }
  if card.angle() is some(angle) {
    <AngleDial
      angle={angle}
      place={place}
      is_curve={card is :curve(_, _)}
      on.change={on.change(value)}
    />
  }
  if card.stride()?.growth is some(growth) {
    <GrowthDial growth={growth} place={place} on.change={on.change(value)}/>
  }
}

view StrideDial(stride: Stride, place: Int, can_grow: Bool, on.change: CardTweak) {
  <Dial
    name="the steps of move {place}"
    number={stride.steps}
    low={0}
    high={max_steps}
    on.change={on.change(:steps(value))}
  >
    <Icon name={icons.footprints}/>"Walk"
    view after() {
      if stride.steps == 1 { "step" } else { "steps" }
      if can_grow {
        <button
          class="word grow"
          aria-label="Grow move {place}"
          aria-pressed={stride.growth is not none}
          on.click={on.change(:toggle_growth)}
        >
          "grow"
        </button>
      }
    }
  </Dial>
}

view AngleDial(angle: Angle, place: Int, is_curve: Bool, on.change: CardTweak) {
  <Dial
    name="the degrees of move {place}"
    number={angle.degrees}
    low={0}
    high={360}
    on.change={on.change(:degrees(value))}
  >
    if is_curve {
      <Icon name={if angle.side == :left { icons.undo } else { icons.redo }}/>"curving"
    } else {
      <Icon name={if angle.side == :left { icons.corner_up_left } else { icons.corner_up_right }}/>
      "Turn"
    }
    view after() {
      "degrees"
      <button
        class="word"
        aria-label="Move {place} goes {angle.side.name}"
        on.click={on.change(:flip_side)}
      >
        {angle.side.name}
      </button>
    }
  </Dial>
}

view GrowthDial(growth: Growth, place: Int, on.change: CardTweak) {
  <Dial
    name="the growth of move {place}"
    number={growth.steps}
    low={0}
    high={max_growth}
    on.change={on.change(:extra_steps(value))}
  >
    <Icon name={icons.sprout}/>"each time"
    view after() {
      if growth.steps == 1 { "step" } else { "steps" }
      <button
        class="word"
        aria-label="Move {place} gets {growth.way.name}"
        on.click={on.change(:flip_way)}
      >
        {growth.way.name}
      </button>
    }
  </Dial>
}
