// A whole number on a card, with buttons to nudge it, a field to type it in and a slider to sweep
// it.
import icons { Icon }

// `on.change` only hears numbers from `low` to `high`. The children are the words before the
// number.
pub view Dial(
  name: Str,
  number: Int,
  low: Int,
  high: Int,
  children: view(),
  after: view(),
  on.change: Int,
) {
  // The field may be empty or half typed for a while. It goes back to the number on Enter, or when
  // it's left.
  var typed: Int? = number

  task follow_number {
    restart on number

    @typed = number
  }

  fn choose(wanted: Int) {
    chosen = wanted.clamp(low, high)
    @typed = chosen
    on.change(chosen)
  }

  <div class="dial">
    <span class="before">children()</span>
    <span class="stepper">
      <button aria-label="Lower {name}" disabled={number == low} on.click={choose(number - 1)}>
        <Icon name={icons.minus}/>
      </button>
      <input
        inputmode="numeric"
        aria-label={name}
        value={edit @typed}
        on.input={choose(@typed else return)}
        on.blur={@typed = number}
        on.keydown.enter={@typed = number}
        on.keydown.up.prevent={choose(number + 1)}
        on.keydown.down.prevent={choose(number - 1)}
      />
      <button aria-label="Raise {name}" disabled={number == high} on.click={choose(number + 1)}>
        <Icon name={icons.plus}/>
      </button>
    </span>
    <span class="after">after()</span>
    <input
      type="range"
      aria-label="Slide {name}"
      min={low}
      max={high}
      value={number}
      on.input={choose(value)}
    />
  </div>
}
