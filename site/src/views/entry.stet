// When what's typed in a field counts. That isn't at each key, or the "4" on the way to "400" would
// change the plan. It's on Enter, or as the focus leaves the field.
//
// The limit's field lies beside the results, so a press or a scroll on those enters it too.
import browser

// A field that has been typed in since it was last entered or left.
type Typing { field: HTMLElement, is_held: Bool = false }

var typing: Typing? = none

// `saved` is the plan's value, and `shown` is what's in the field, which is its caller's to read
// and to replace. An entry puts `saved` back, so a caller that accepts one shows it again.
pub view EntryField(saved: Str, edit shown: Text, on.enter: Text, ...input) {
  // If the value changes meanwhile, as it can from another tab, that replaces what's been typed.
  // Otherwise the field would show one value, and the results would be for another.
  task follow_the_plan {
    restart on saved

    @shown = "{saved}"
  }

  fn enter(take text: Text) {
    @typing = none
    @shown = "{saved}"
    on.enter(text)
  }

  // `on.change` alone isn't enough. A browser leaves it out if the text is back to what it was when
  // the typing began, though the saved value may have changed since.
  <input
    autocomplete="off"
    value={edit @shown}
    on.input={@typing = document.active_element?.as<HTMLElement>().map(field => Typing { field })}
    on.change={enter(value)}
    on.keydown={if event.key == "Enter" { enter(@shown) }}
    on.blur={if @shown == saved { @typing = none } else { enter(@shown) }}
    ...
  />
}

// This listens for as long as `main` is there. It has the results and the limit's control.
pub fn watch_presses(main: HTMLElement) {
  main.on_mousedown(event => hold_limit(event))
  main.on_mouseup(_ => if @typing?.is_held == some(true) { leave_limit() })

  // A finger's scroll cancels its press, and would leave the focus in the field.
  main.on_pointercancel(_ => leave_limit())
}

// Entering the limit moves the results, which would take a button out from under the press that did
// it. So the field keeps the focus until that press is released.
fn hold_limit(press: MouseEvent) {
  field = typed_limit() else return

  // The limit's own control doesn't move, and its slider and its caret need the press at once.
  if press.target_element is some(target) and is_in_limit(target) { return }

  @typing = Typing { field, is_held: true }
  press.prevent_default()
}

fn leave_limit() {
  if typed_limit() is some(field) { field.blur() }
}

fn typed_limit() -> HTMLElement? {
  field = try @typing?.field
  if is_in_limit(field) { field } else { none }
}

fn is_in_limit(element: Element) -> Bool { element.closest(".limit") is not none }
