// A whole number on a card, with buttons to nudge it, a field to type it in and a slider to sweep
// it.
import browser
import icons { Icon }
import ./session
import ./spelling { spelled }

// By the time that a finger has gone this many pixels, the browser has chosen whether to scroll.
const least_slide = 16.0

// Where a finger came down on a slider, and the number that's under it.
data Landing { x: F64, y: F64, wanted: Int? = none, may_be_tap: Bool = true }

// What's in a field that's being typed in, and its number from before that began.
data Entry { text: Text, before: Int }

// `on.change` only hears numbers from `low` to `high`. The children are the words before the
// number.
pub view Dial(
  name: Str,
  number: Int,
  low: Size,
  high: Size,
  children: view(),
  after: view(),
  on.change: Int,
) {
  // The field keeps the child's own text until the typing ends, whatever the card makes of it.
  var typed: Entry? = none
  live entry = if session.is_typing { @typed } else { none }

  fn type_in(text: Str) {
    @typed = Entry { text, before: @entry?.before else number }
    wanted = spelled(text, low, high)
    session.retype(has_number: wanted is not none)
    on.change(wanted else return)
  }

  fn settle() {
    @typed = none
    session.end_typing()
  }

  fn choose(wanted: Int) {
    settle()
    on.change(wanted.clamp(low, high))
  }

  fn nudge(more: Int) {
    if @entry is some(entry) and spelled(entry.text, low, high) is none {
      return choose(entry.before + more)
    }

    choose(number + more)
  }

  <div class="dial">
    <span class="before">children()</span>
    <span class="stepper">
      <button aria-label="Lower {name}" disabled={number == low} on.click={nudge(-1)}>
        <Icon name={icons.minus}/>
      </button>
      <input
        inputmode="numeric"
        aria-label={name}
        value={@entry?.text else "{number}"}
        on.input={type_in(value)}
        on.blur={settle()}
        on.keydown.enter={settle()}
        on.keydown.up.prevent={nudge(1)}
        on.keydown.down.prevent={nudge(-1)}
      />
      <button aria-label="Raise {name}" disabled={number == high} on.click={nudge(1)}>
        <Icon name={icons.plus}/>
      </button>
    </span>
    <span class="after">after()</span>
    <Slider name={name} number={number} low={low} high={high} on.change={choose(value)}/>
  </div>
}

// The browser moves a slider as soon as a finger lands on it, though the finger may be about to
// scroll. So the number waits until the finger has slid along the slider, or has lifted from a tap.
// Once the browser scrolls, it sends no more pointer events.
view Slider(name: Str, number: Int, low: Int, high: Int, on.change: Int) {
  var landing: Landing? = none

  fn land(event: PointerEvent) {
    @landing = none
    if event.touch or event.pen { @landing = Landing { x: event.client_x, y: event.client_y } }
  }

  fn slide_to(wanted: Int) {
    if edit @landing is some(waiting) { waiting.wanted = wanted } else { on.change(wanted) }
  }

  fn watch(event: PointerEvent) {
    from = @landing else return
    (along, across) = ((event.client_x - from.x).abs(), (event.client_y - from.y).abs())
    if along > max(least_slide, across) {
      believe()
    } else if across > least_slide {
      rule_out_tap()
    }
  }

  fn rule_out_tap() {
    if edit @landing is some(waiting) { waiting.may_be_tap = false }
  }

  fn believe() { on.change(@landing.take()?.wanted else return) }

  <input
    type="range"
    aria-label="Slide {name}"
    min={low}
    max={high}
    value={number}
    on.input={slide_to(value)}
    on.pointerdown={land(event)}
    on.pointermove={watch(event)}
    on.pointerup={if @landing?.may_be_tap == true { believe() }}
    on.touchstart={if stops_a_scroll(event.handle) { rule_out_tap() }}
    on.touchend={@landing = none}
    on.touchcancel={@landing = none}
  />
}

// A touch can't be canceled if the page is still coasting from the last swipe.
fn stops_a_scroll(touch: EventHandle) -> Bool { browser.event_of(touch)?.cancelable == false }
