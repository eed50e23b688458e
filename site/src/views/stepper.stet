import icons { Icon }

// A whole number to nudge with a thumb, or to type. What's typed counts once the field is left, so
// that the "4" on the way to "400" changes nothing.
pub view Stepper(label: Str, hint: Str, number: Int, least: Int, most: Int, on.change: Int) {
  // The number that was kept when an entry was turned down. The complaint lasts as long as it does.
  var kept: Int? = none
  live is_refused = @kept == some(number)

  fn choose(chosen: Int) {
    @kept = none
    on.change(chosen)
  }

  fn enter(text: Str) {
    if text.trim().to_int() is some(typed) and least <= typed <= most {
      choose(typed)
    } else {
      @kept = number
    }
  }

  <div class="stepper">
    <div class="words">
      <strong>{label}</strong>
      if @is_refused {
        <small role="alert">"Use a whole number from {least} to {most}."</small>
      } else {
        <small>{hint}</small>
      }
    </div>
    <button aria-label="Decrease {label}" disabled={number <= least} on.click={choose(number - 1)}>
      <Icon name={icons.minus}/>
    </button>
    <input
      aria-label={label}
      inputmode="numeric"
      autocomplete="off"
      class.long={number > 9_999}
      value="{number}"
      on.change={enter(value)}
    />
    <button aria-label="Increase {label}" disabled={number >= most} on.click={choose(number + 1)}>
      <Icon name={icons.plus}/>
    </button>
  </div>
}
