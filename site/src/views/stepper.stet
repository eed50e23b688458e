import icons { Icon }
import widgets/toasts

// A whole number to nudge with a thumb, or to type. What's typed counts once the field is left, so
// that the "4" on the way to "400" changes nothing.
pub view Stepper(label: Str, hint: Str, number: Int, least: Int, most: Int, on.change: Int) {
  var shown = "{number}"

  // Some phones leave the focus in the field when a button is tapped, so it may not be entered yet.
  live nudged_from = number_in(@shown, least, most) else number

  // If the number changes meanwhile, as it can from another tab, that replaces what's been typed.
  // Otherwise the field would show one number, and the results would be for another.
  task follow_the_number {
    restart on number

    @shown = "{number}"
  }

  fn set(chosen: Int) {
    @shown = "{chosen}"
    on.change(chosen)
  }

  fn enter(text: Str) {
    if number_in(text, least, most) is some(typed) {
      set(typed)
    } else {
      @shown = "{number}"
      toasts.show(
        "“{label}” stays at {number}. Use a whole number from {least} to {most}.",
        kind: :error,
      )
    }
  }

  <div class="stepper">
    <div class="words">
      <strong>{label}</strong>
      if @shown == "{number}" {
        <small>{hint}</small>
      } else {
        <small class="pending">"Not entered"</small>
      }
    </div>
    <button
      aria-label="Decrease {label}"
      disabled={@nudged_from <= least}
      on.click={set(@nudged_from - 1)}
    >
      <Icon name={icons.minus}/>
    </button>
    <input
      aria-label={label}
      inputmode="numeric"
      autocomplete="off"
      class.long={number > 9_999}
      value={edit @shown}
      on.change={enter(value)}
    />
    <button
      aria-label="Increase {label}"
      disabled={@nudged_from >= most}
      on.click={set(@nudged_from + 1)}
    >
      <Icon name={icons.plus}/>
    </button>
  </div>
}

// Commas may only be where the page would write them, so "2,5" isn't read as 25.
fn number_in(text: Str, least: Int, most: Int) -> Int? {
  number = try text.trim().replace(",", "").to_int()
  if text.has(',') and text.trim() != number.with_commas() { return none }
  if least <= number <= most { number } else { none }
}
