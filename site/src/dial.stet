// A whole number on a card, with buttons to nudge it, a field to type it in and a slider to sweep
// it.
import browser
import icons { Icon }
import ./fields { Field }
import ./session

// By the time that a finger has gone this many pixels, the browser has chosen whether to scroll.
const least_slide = 16.0

// Where a finger came down on a slider, and the number that's under it.
data Landing { x: F64, y: F64, wanted: Int? = none, may_be_tap: Bool = true }

// `number` is what the card has in that field. The children are the words before it.
pub view Dial(name: Str, field: Field, number: Int, children: view(), after: view()) {
  (low, high) = field.limits()
  live typed = if session.typed_field == field { session.typed_text } else { none }

  fn nudge(more: Int) { session.ask(:nudge(field, more)) }

  <div class="dial">
    <span class="before">children()</span>
    <span class="stepper">
      <button aria-label="Lower {name}" disabled={number == low} on.click={nudge(-1)}>
        <Icon name={icons.minus}/>
      </button>
      <input
        inputmode="numeric"
        aria-label={name}
        value={@typed else "{number}"}
        on.input={session.type_in(field, value)}
        on.blur={session.end_typing()}
        on.keydown.enter={session.end_typing()}
        on.keydown.up.prevent={nudge(1)}
        on.keydown.down.prevent={nudge(-1)}
      />
      <button aria-label="Raise {name}" disabled={number == high} on.click={nudge(1)}>
        <Icon name={icons.plus}/>
      </button>
    </span>
    <span class="after">after()</span>
    <Slider
      name={name}
      number={number}
      low={low}
      high={high}
      on.change={session.ask(:tweak(field.set_to(value)))}
    />
  </div>
}

// The browser moves a slider as soon as a finger lands on it, though the finger may be about to
// scroll. So the number waits until the finger has slid along the slider, or has lifted from a tap.
// Once the browser scrolls, it sends no more pointer events.
view Slider(name: Str, number: Int, low: Int, high: Int, on.change: Int) {
  var landing: Landing? = none

  fn land(event: PointerEvent) {
    @landing = none
    if event.touch or event.pen { @landing = Landing { x: event.client_x, y: event.client_y } }
  }

  fn slide_to(wanted: Int) {
    if edit @landing is some(waiting) { waiting.wanted = wanted } else { on.change(wanted) }
  }

  fn watch(event: PointerEvent) {
    from = @landing else return
    (along, across) = ((event.client_x - from.x).abs(), (event.client_y - from.y).abs())
    if along > max(least_slide, across) {
      believe()
    } else if across > least_slide {
      rule_out_tap()
    }
  }

  fn rule_out_tap() {
    if edit @landing is some(waiting) { waiting.may_be_tap = false }
  }

  fn believe() { on.change(@landing.take()?.wanted else return) }

  <input
    type="range"
    aria-label="Slide {name}"
    min={low}
    max={high}
    value={number}
    on.input={slide_to(value)}
    on.pointerdown={land(event)}
    on.pointermove={watch(event)}
    on.pointerup={if @landing?.may_be_tap == true { believe() }}
    on.touchstart={if stops_a_scroll(event.handle) { rule_out_tap() }}
    on.touchend={@landing = none}
    on.touchcancel={@landing = none}
  />
}

// A touch can't be canceled if the page is still coasting from the last swipe.
fn stops_a_scroll(touch: EventHandle) -> Bool { browser.event_of(touch)?.cancelable == false }
