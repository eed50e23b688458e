// If the first half of a double click or tap closes something that lay over the page, the rest
// isn't meant for what it uncovers. Stet drops most such clicks, but by then a slider has moved or
// a field has taken the focus. So this drops the press as the button goes down.
import browser

// This is how long Stet waits for the rest of a double press.
const gap = 500ms

// This is in pixels, and is about half of a thumb.
const most_drift = 24.0

// A press on something that lies over the page.
type CoverPress { event: MouseEvent, cover: Element, at: Moment }

var last_press: CoverPress? = none
var is_dropping = false

// A browser doesn't count a second press that drifts, and some don't count taps.
fn is_rest_of(press: CoverPress, event: MouseEvent) -> Bool {
  if event.detail > 1 { return true }

  Clock.now() - press.at < gap
    and (event.client_x - press.event.client_x).abs() <= most_drift
    and (event.client_y - press.event.client_y).abs() <= most_drift
}

fn note_press(event: MouseEvent) {
  @is_dropping =
    @last_press is some(press) and not press.cover.is_connected and is_rest_of(press, event)
  if @is_dropping {
    swallow(event)
  } else {
    cover = event.target_element?.closest("dialog, .toast, #notices p")
    @last_press = cover.map(it => CoverPress { event, cover: it, at: Clock.now() })
  }
}

// This ends the press, since the next click may come with no mousedown, as a screen reader's can.
fn note_click(event: MouseEvent) {
  // A click that comes from a key has a count of 0.
  if @is_dropping and event.detail > 0 { swallow(event) }
  @is_dropping = false
}

fn swallow(event: Event) {
  event.prevent_default()
  event.stop_immediate_propagation()
}

// This listens for as long as the element that mounts it is there.
pub fn guard() {
  window.on_mousedown(event => note_press(event), capture: true)
  window.on_click(event => note_click(event), capture: true)
}
