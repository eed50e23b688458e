import icons { Icon }
import widgets/toasts

// A whole number to nudge with a thumb, or to type. What's typed counts once the field is left, so
// that the "4" on the way to "400" changes nothing.
pub view Stepper(label: Str, hint: Str, number: Int, least: Int, most: Int, on.change: Int) {
  fn enter(text: Str) {
    if text.trim().to_int() is some(typed) and least <= typed <= most {
      on.change(typed)
    } else {
      toasts.show(
        "“{label}” stays at {number}. Use a whole number from {least} to {most}.",
        kind: :error,
      )
    }
  }

  <div class="stepper">
    <div class="words">
      <strong>{label}</strong>
      <small>{hint}</small>
    </div>
    <button
      aria-label="Decrease {label}"
      disabled={number <= least}
      on.click={on.change(number - 1)}
    >
      <Icon name={icons.minus}/>
    </button>
    <input
      aria-label={label}
      inputmode="numeric"
      autocomplete="off"
      class.long={number > 9_999}
      value="{number}"
      on.change={enter(value)}
    />
    <button
      aria-label="Increase {label}"
      disabled={number >= most}
      on.click={on.change(number + 1)}
    >
      <Icon name={icons.plus}/>
    </button>
  </div>
}
