// Copies the plan for others, and opens one that has come in a link.
import browser
import icons { Icon }
import router
import widgets/dialog
import widgets/toasts
import ../message
import ../plan { Plan }
import ../state

// A linked plan that's waiting for a yes or a no.
var offered: Plan? = none

pub view Sending() {
  <section class="sending">
    <h2>"Tell the teams"</h2>
    <p>
      "The summary has every pool size, its reason and any rollout. The link lets them try the numbers."
    </p>
    <button class="large primary" on.click={copy_text("summary", message.summary(state.results))}>
      <Icon name={icons.clipboard}/>"Copy summary"
    </button>
    <button class="large" on.click={copy_text("link", link_to(state.current))}>
      <Icon name={icons.link}/>"Copy link"
    </button>
  </section>
}

fn address_without_fragment() -> Text { router.url.cut('#').0 }

fn link_to(plan: Plan) -> Text {
  "{window.origin}{address_without_fragment()}#{message.link_fragment(plan)}"
}

action copy_text(what: Text, text: Text) {
  queue if running

  if await Clipboard.write(text) {
    toasts.show("Copied the {what}.", kind: :success)
  } else {
    toasts.show("This browser wouldn't copy the {what}.", kind: :error)
  }
}

task watch_for_links {
  restart on router.url

  fragment = router.fragment()
  if not fragment.starts_with(message.link_prefix) { return }

  if message.read_fragment(fragment) is some(linked) {
    warn_of_damage.stop()
    offer(linked)
  } else {
    warn_of_damage()
  }

  // Otherwise a reload would bring the link's numbers back over later changes.
  if Href.on_this_site(address_without_fragment()) is some(address) { router.replace(address) }
}

// A toast with a button goes when its action is stopped, which a plain one doesn't.
action warn_of_damage() {
  restart if running

  warning = "That link is damaged, so this isn't the plan that was sent."
  _ = await toasts.show_with_button(warning, "OK", kind: :error, duration: 0s)
}

fn offer(linked: Plan) {
  if state.would_replace_own_work(linked) { @offered = linked } else { accept(linked) }
}

fn accept(linked: Plan) {
  state.open_linked(linked)
  @offered = none
}

// This isn't `dialog.confirm`, which takes a link that's pasted into an open tab for a refusal.
pub view LinkOffer() {
  if @offered is some(linked) {
    <dialog.AlertDialog class="confirm" aria-label="A linked plan" on.close={@offered = none}>
      <h2>"Open the linked plan?"</h2>
      <p>"It will replace the plan that's saved in this browser."</p>
      <p>"Undo in this tab brings yours back, until the tab is reloaded or closed."</p>
      <div class="confirm-buttons">
        <button on.click={@offered = none}>"Keep mine"</button>
        <button class="primary" on.click={accept(linked)}>"Open it"</button>
      </div>
    </dialog.AlertDialog>
  }
}
