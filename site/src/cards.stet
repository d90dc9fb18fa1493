// The instruction cards. Each passes on what the child changed, and keeps nothing itself.
import icons { Icon }
import ./building { Gap }
import ./carrying { card_id, grip_id, slot_id }
import ./deck { Deck, Slip, end_of }
import ./dial { Dial }
import ./recipe { Angle, Card, Growth, Repeats, Stride }
import ./session
import ./towing { gap_id }
import ./tweaks { CardTweak }
import ./walker

live current = if walker.progress is none { none } else { walker.move?.visit.card }

fn tweak(at: Size, change: CardTweak) { session.ask(:tweak(:card(at, change))) }

pub view Cards(deck: Deck) {
  <div class="slip start">
    <Dial name="the starting direction" number={deck.facing} field={:facing}>
      <Icon name={icons.navigation_2} style.rotate="{deck.facing}deg"/>"Start facing"
      view after() { "degrees" }
    </Dial>
  </div>
  <Pile deck={deck} holder={none}/>
}

// The cards that one Repeat holds, or else all of them.
view Pile(deck: Deck, holder: Size?) {
  (from, to, depth) = match holder {
    none => (0, deck.slips.size, 0)
    some(at) => (at + 1, end_of(deck.slips, at), deck.slips[at].depth + 1)
  }

  <ol class="deck">
    for at in from..to {
      slip = deck.slips[at]
      if slip.depth != depth { continue }
      <li>
        <Space gap={Gap { at, depth }} whereabouts={"above {deck.name_of(at)}"}/>
        if slip.is_repeat() {
          <div class="loop" class.lifted={carrying.load == :card(at)}>
            <MovableCard slip={slip} at={at} ordinal={deck.ordinal_of(at)} name={deck.name_of(at)}/>
            <div class="held"><Pile deck={deck} holder={at}/></div>
          </div>
        } else {
          <MovableCard slip={slip} at={at} ordinal={deck.ordinal_of(at)} name={deck.name_of(at)}/>
        }
      </li>
    }
  </ol>
  <Space
    gap={Gap { at: to, depth }}
    whereabouts={
      if holder is some(at) { "at the end of {deck.name_of(at)}" } else { "at the very end" }
    }
    is_alone={from == to}
  />
}

// A gap is only a sliver until a card has been picked up, unless it's all that there is.
view Space(gap: Gap, whereabouts: Str, is_alone: Bool = false) {
  <div class="gap" id={gap_id(gap)} class.aimed={towing.target == :gap(gap)}>
    if carrying.offered.has(gap) {
      <button
        class="slot"
        id={slot_id(gap)}
        aria-label="Put it here, {whereabouts}"
        on.click={carrying.put_down(gap)}
        on.keydown.up.prevent={carrying.focus_slot_beside(gap, -1)}
        on.keydown.down.prevent={carrying.focus_slot_beside(gap, 1)}
      >
        "Put it here"
      </button>
    } else if is_alone {
      <p class="slot">
        if gap.depth == 0 { "Your cards go here" } else { "Cards in here are repeated" }
      </p>
    }
  </div>
}

// It takes the focus if one of its own buttons goes, as "grow" can.
view MovableCard(slip: Slip, at: Size, ordinal: Int, name: Str) {
  live is_carried = carrying.load == :card(at)

  <div
    class="slip movable {slip.face.kind().name}"
    class.lifted={@is_carried and not slip.is_repeat()}
    data-kind={slip.face.kind().name}
    id={card_id(at)}
    tabindex="-1"
    on.pointerdown={towing.press(:card(at), event, false)}
    aria-current={if @current == at { "step" } else { "false" }}
  >
    <button
      class="grip"
      id={grip_id(at)}
      aria-label="Move {name}"
      aria-pressed={@is_carried}
      on.pointerdown={towing.press(:card(at), event, true)}
      on.click={carrying.pick_up(:card(at), Gap { at, depth: slip.depth })}
      on.keydown.up.prevent={carrying.focus_card(max(at - 1, 0))}
      on.keydown.down.prevent={carrying.focus_card(at + 1)}
    >
      <Icon name={icons.move_vertical}/>"move"
    </button>
    match slip.face {
      :card(card) => <Face
        card={card}
        ordinal={ordinal}
        can_grow={slip.depth > 0 or card.grows()}
        at={at}
      />
      :repeat(repeats) => <RepeatDial repeats={repeats} ordinal={ordinal} at={at}/>
    }
    // A slow press mustn't reach the card, which would be lifted.
    <button
      class="twin"
      aria-label="Twin {name}"
      on.pointerdown={event.stop_propagation()}
      on.click={carrying.twin(at)}
    >
      <Icon name={icons.copy_plus}/>"Twin"
    </button>
    <button class="bin" aria-label="Remove {name}" data-tip="Remove" on.click={carrying.remove(at)}>
      <Icon name={icons.trash_2}/>
    </button>
  </div>
}

view RepeatDial(repeats: Repeats, ordinal: Int, at: Size) {
  <Dial
    name={if ordinal == 1 { "the repeats" } else { "the repeats of Repeat {ordinal}" }}
    number={repeats}
    field={:repeats(at)}
  >
    <Icon name={icons.repeat}/>"Repeat"
    view after() {
      if repeats == 1 { "time" } else { "times" }
    }
  </Dial>
}

view Face(card: Card, ordinal: Int, can_grow: Bool, at: Size) {
  if card.stride() is some(stride) {
    <StrideDial stride={stride} ordinal={ordinal} can_grow={can_grow} at={at}/>
  }
  if card.angle() is some(angle) {
    <AngleDial angle={angle} ordinal={ordinal} is_curve={card is :curve(_, _)} at={at}/>
  }
  if card.stride()?.growth is some(growth) {
    <GrowthDial growth={growth} ordinal={ordinal} at={at}/>
  }
}

view StrideDial(stride: Stride, ordinal: Int, can_grow: Bool, at: Size) {
  <Dial name="the steps of move {ordinal}" number={stride.steps} field={:steps(at)}>
    <Icon name={icons.footprints}/>"Walk"
    view after() {
      if stride.steps == 1 { "step" } else { "steps" }
      if can_grow {
        <button
          class="word grow"
          aria-label="Grow move {ordinal}"
          aria-pressed={stride.growth is not none}
          on.click={tweak(at, :toggle_growth)}
        >
          "grow"
        </button>
      }
    }
  </Dial>
}

view AngleDial(angle: Angle, ordinal: Int, is_curve: Bool, at: Size) {
  <Dial name="the degrees of move {ordinal}" number={angle.degrees} field={:degrees(at)}>
    if is_curve {
      <Icon name={if angle.side == :left { icons.undo } else { icons.redo }}/>"curving"
    } else {
      <Icon name={if angle.side == :left { icons.corner_up_left } else { icons.corner_up_right }}/>
      "Turn"
    }
    view after() {
      "degrees"
      <button
        class="word"
        aria-label="Move {ordinal} goes {angle.side.name}"
        on.click={tweak(at, :flip_side)}
      >
        {angle.side.name}
      </button>
    }
  </Dial>
}

view GrowthDial(growth: Growth, ordinal: Int, at: Size) {
  <Dial name="the growth of move {ordinal}" number={growth.steps} field={:extra_steps(at)}>
    <Icon name={icons.sprout}/>"each time"
    view after() {
      if growth.steps == 1 { "step" } else { "steps" }
      <button
        class="word"
        aria-label="Move {ordinal} gets {growth.way.name}"
        on.click={tweak(at, :flip_way)}
      >
        {growth.way.name}
      </button>
    }
  </Dial>
}
