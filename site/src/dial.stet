// A whole number on a card, with buttons to nudge it, a field to type it in and a slider to sweep
// it.
import icons { Icon }

// `on.change` only hears numbers from `low` to `high`. The children are the words before the
// number. `on.type` comes before each change that's typed, and `on.settle` once the typing is over.
pub view Dial(
  name: Str,
  number: Int,
  low: Int,
  high: Int,
  children: view(),
  after: view(),
  on.change: Int,
  on.type,
  on.settle,
) {
  // The field may be empty or half typed for a while. It goes back to the number on Enter, or when
  // it's left.
  var typed: Int? = number

  var choices = 0

  // A choice may be refused, and then the number stays as it was.
  task follow_number {
    restart on number, @choices

    @typed = number
  }

  fn choose(wanted: Int) {
    @choices += 1
    on.change(wanted.clamp(low, high))
  }

  fn settle() {
    @typed = number
    on.settle()
  }

  fn nudge(wanted: Int) {
    on.settle()
    choose(wanted)
  }

  <div class="dial">
    <span class="before">children()</span>
    <span class="stepper">
      <button aria-label="Lower {name}" disabled={number == low} on.click={nudge(number - 1)}>
        <Icon name={icons.minus}/>
      </button>
      <input
        inputmode="numeric"
        aria-label={name}
        value={edit @typed}
        on.input={
          on.type()
          choose(@typed else return)
        }
        on.blur={settle()}
        on.keydown.enter={settle()}
        on.keydown.up.prevent={nudge(number + 1)}
        on.keydown.down.prevent={nudge(number - 1)}
      />
      <button aria-label="Raise {name}" disabled={number == high} on.click={nudge(number + 1)}>
        <Icon name={icons.plus}/>
      </button>
    </span>
    <span class="after">after()</span>
    <input
      type="range"
      aria-label="Slide {name}"
      min={low}
      max={high}
      value={number}
      on.input={nudge(value)}
    />
  </div>
}
