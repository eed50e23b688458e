import icons { Icon }
import widgets/toasts

// A whole number to nudge with a thumb, or to type. What's typed counts once the field is left, so
// that the "4" on the way to "400" changes nothing.
pub view Stepper(label: Str, hint: Str, number: Int, least: Int, most: Int, on.change: Int) {
  var shown = "{number}"

  // If the number changes meanwhile, as it can from another tab, that replaces what's been typed.
  // Otherwise the field would show one number, and the results would be for another.
  task follow_the_number {
    restart on number

    @shown = "{number}"
  }

  fn enter(text: Str) {
    if text.trim().to_int() is some(typed) and least <= typed <= most {
      @shown = "{typed}"
      on.change(typed)
    } else {
      @shown = "{number}"
      toasts.show(
        "“{label}” stays at {number}. Use a whole number from {least} to {most}.",
        kind: :error,
      )
    }
  }

  <div class="stepper">
    <div class="words">
      <strong>{label}</strong>
      <small>{hint}</small>
    </div>
    <button
      aria-label="Decrease {label}"
      disabled={number <= least}
      on.click={on.change(number - 1)}
    >
      <Icon name={icons.minus}/>
    </button>
    <input
      aria-label={label}
      inputmode="numeric"
      autocomplete="off"
      class.long={number > 9_999}
      value={edit @shown}
      on.change={enter(value)}
    />
    <button
      aria-label="Increase {label}"
      disabled={number >= most}
      on.click={on.change(number + 1)}
    >
      <Icon name={icons.plus}/>
    </button>
  </div>
}
