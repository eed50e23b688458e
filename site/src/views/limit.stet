import ../service { max_limit }
import ../share { at_minimum, at_wanted, peak }
import ../state
import ./stepper { Stepper }

pub view LimitControl() {
  live for_minimums = peak(at_minimum(state.current.services))
  live for_everything = peak(at_wanted(state.current.services))

  <section class="limit" aria-label="The database">
    // If a press enters the limit and opens a sheet, the focus comes back here as that closes.
    <div tabindex="-1">
      <Stepper
        label="Connection limit"
        hint="For all services"
        number={state.current.limit}
        least={1}
        most={max_limit}
        on.change={state.set_limit(value)}
      />
    </div>
    <Slider for_minimums={@for_minimums} for_everything={@for_everything}/>
    <p class="marks">
      if not state.current.services.is_empty() {
        <Mark label="Minimums fit" needed={@for_minimums}/>
        <Mark label="Everyone is full" needed={@for_everything}/>
      }
    </p>
  </section>
}

// The track is colored by what each limit would mean: too few, shared out, or plenty.
view Slider(for_minimums: Int, for_everything: Int) {
  // A browser moves the knob to where a finger lands, before it knows that the finger is only
  // scrolling. So that first move doesn't count, and a finger has to slide.
  var is_finger_landing = false

  // This leaves the limit out, or the track would stretch while it's being dragged.
  live track_end = (for_everything * 6 / 5).clamp(100, max_limit)

  <input
    type="range"
    aria-label="Slide the connection limit"
    min="1"
    max={@track_end}
    value={min(state.current.limit, @track_end)}
    style.--minimums="{for_minimums * 100 / @track_end}%"
    style.--everything="{for_everything * 100 / @track_end}%"
    on.pointerdown={
      @is_finger_landing = event.touch
      // Otherwise a tap would come again, as a press of the mouse.
      if @is_finger_landing { event.prevent_default() }
    }
    on.pointerup={@is_finger_landing = false}
    on.pointercancel={@is_finger_landing = false}
    on.input={if @is_finger_landing { @is_finger_landing = false } else { state.set_limit(value) }}
  />
}

// This names no limit that's too high for the page to accept.
view Mark(label: Str, needed: Int) {
  <small>
    if needed > max_limit { "{label} above " } else { "{label} at " }
    <b>{min(needed, max_limit).with_commas()}</b>
  </small>
}
