import browser
import ../service { max_limit }
import ../share { at_minimum, at_wanted, peak }
import ../state
import ./stepper { Stepper }

// A typed limit counts once its field loses the focus. That moves the results, which would take a
// button out from under the press that did it. So such a press holds the entry until it's released.
type Entry = settled | typed | held

var entry = Entry.settled

// Returns true if a press on the results has to leave the focus where it is.
pub fn hold_entry() -> Bool {
  if @entry == :typed { @entry = :held }
  @entry == :held
}

pub fn release_entry() {
  if @entry == :held and document.active_element?.as<HTMLElement>() is some(field) { field.blur() }
}

// The slider's track is colored by what each limit would mean: too few, shared out, or plenty.
pub view LimitControl() {
  live limit = state.current.limit
  live for_minimums = peak(at_minimum(state.current.services))
  live for_everything = peak(at_wanted(state.current.services))

  // This leaves the limit out, or the track would stretch while it's being dragged.
  live track_end = (@for_everything * 6 / 5).clamp(100, max_limit)

  <section
    class="limit"
    aria-label="The database"
    on.input={@entry = :typed}
    on.change={@entry = :settled}
    on.focusout={@entry = :settled}
    on.mousedown={event.stop_propagation()}
  >
    <Stepper
      label="Connection limit"
      hint="For all services"
      number={@limit}
      least={1}
      most={max_limit}
      on.change={state.set_limit(value)}
    />
    <input
      type="range"
      aria-label="Slide the connection limit"
      min="1"
      max={@track_end}
      value={min(@limit, @track_end)}
      style.--minimums="{@for_minimums * 100 / @track_end}%"
      style.--everything="{@for_everything * 100 / @track_end}%"
      on.input={state.set_limit(value)}
    />
    <p class="marks">
      <Mark label="Minimums fit" needed={@for_minimums}/>
      <Mark label="Everyone is full" needed={@for_everything}/>
    </p>
  </section>
}

// This names no limit that's too high for the page to accept.
view Mark(label: Str, needed: Int) {
  <small>
    if needed > max_limit { "{label} above " } else { "{label} at " }
    <b>{min(needed, max_limit).with_commas()}</b>
  </small>
}
