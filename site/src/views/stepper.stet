import icons { Icon }
import widgets/toasts
import ./entry { EntryField }

// A whole number to nudge with a thumb, or to type. Emptying the field clears an optional number.
pub view Stepper(
  label: Str,
  hint: Str,
  number: Int?,
  least: Int,
  most: Int,
  is_optional: Bool = false,
  on.change: Int,
  on.clear,
) {
  var shown = written(number)

  // Some phones leave the focus in the field when a button is tapped, so it may not be entered yet.
  live in_field = if clears(@shown) { none } else { number_in(@shown, least, most) else number }

  // A blank counts as just below the least.
  live nudged_from = @in_field else (least - 1)

  fn clears(text: Str) -> Bool { is_optional and text.is_blank() }

  fn set(chosen: Int) {
    @shown = "{chosen}"
    on.change(chosen)
  }

  fn enter(text: Str) {
    if number_in(text, least, most) is some(typed) {
      set(typed)
    } else if clears(text) {
      @shown = ""
      on.clear()
    } else {
      kept = if number is some(entered) { "at {entered}" } else { "blank" }
      toasts.show(
        "“{label}” stays {kept}. Use a whole number from {least} to {most}.",
        kind: :error,
      )
    }
  }

  <div class="stepper">
    <div class="words">
      <strong>{label}</strong>
      if @shown == written(number) {
        <small>{hint}</small>
      } else {
        <small class="pending">"Not entered"</small>
      }
    </div>
    <button
      aria-label="Decrease {label}"
      disabled={@nudged_from <= least}
      on.click={set(@nudged_from - 1)}
    >
      <Icon name={icons.minus}/>
    </button>
    <EntryField
      class="digits"
      class.long={written(number).size > 4}
      aria-label={label}
      inputmode="numeric"
      saved={written(number)}
      shown={edit @shown}
      on.enter={enter(value)}
    />
    <button
      aria-label="Increase {label}"
      disabled={@nudged_from >= most}
      on.click={set(@nudged_from + 1)}
    >
      <Icon name={icons.plus}/>
    </button>
  </div>
}

fn written(number: Int?) -> Text { number.map(it => "{it}") else "" }

// Commas may only be where the page would write them, so "2,5" isn't read as 25.
fn number_in(text: Str, least: Int, most: Int) -> Int? {
  number = try text.trim().replace(",", "").to_int()
  if text.has(',') and text.trim() != number.with_commas() { return none }
  if least <= number <= most { number } else { none }
}
