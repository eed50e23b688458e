// The rollout: what today's pools can open, and the steps from there to the shares.
import icons { Icon }
import widgets/toasts
import ../resize { Resize }
import ../rollout { Step }
import ../state
import ../wording

// The next step's button comes up under the thumb, so it's off for longer than a double tap takes.
const double_tap_gap = 600ms

action mark_done(resize: Resize) {
  skip if running

  if not state.mark_done(resize) { toasts.show(wording.steps_changed, kind: :error) }

  await next_draw()
  await sleep(double_tap_gap)
}

// The focus goes too, so that a keyboard or a screen reader carries on from the rollout.
fn go_to_rollout() {
  Window.focus("rollout")
  Window.scroll_to("rollout")
}

pub view StepsButton() {
  if state.results.rollout is :planned(_, steps) and not steps.is_empty() {
    <button class="large to-rollout" on.click={go_to_rollout()}>
      "Rollout: {steps.size.with_noun("step")}"<Icon name={icons.arrow_down}/>
    </button>
  }
}

pub view Steps() {
  <section id="rollout" class="rollout" aria-label="The rollout" tabindex="-1">
    <h2>"The rollout"</h2>
    match state.results.rollout {
      :unknown(blank) => <p class="remark">{wording.blanks(blank)}</p>
      :short(pools_today) => {
        <PoolsToday total={pools_today}/>
        <p class="remark">{wording.no_steps_while_short}</p>
      }
      :planned(pools_today, steps) => {
        <PoolsToday total={pools_today}/>
        <p class={if steps.is_empty() { "remark settled" } else { "caution" }}>
          {wording.before_steps(steps)}
        </p>
        if not steps.is_empty() {
          <ol>
            for at, step in steps key step.resize.service.id {
              <Instruction number={at + 1} step={step}/>
            }
          </ol>
        }
      }
    }
    <div class="method">
      <p>{wording.kinds_of_step}</p>
      <p>{wording.order_of_steps}</p>
    </div>
  </section>
}

view PoolsToday(total: Int) {
  <p class="pools-today" class.over={total > state.current.limit}>
    {wording.pools_today(total, state.current.limit)}
  </p>
}

view Instruction(number: Int, step: Step) {
  <li>
    <b class="number">"{number}."</b>
    <p class="step">
      for at, phrase in wording.instruction(step) key at {
        match phrase.emphasis {
          :plain => "{phrase.text}"
          :bold => <b>{phrase.text}</b>
          :warning => <b class="warned">{phrase.text}</b>
          :unbroken => <b class="unbroken">{phrase.text}</b>
        }
      }
    </p>
    if step.is_outage() { <p class="outage">{wording.outage}</p> }
    if number == 1 { <MarkDone resize={step.resize}/> }
  </li>
}

// A press can itself enter a typed limit. The key keeps it from marking a size that wasn't shown.
view MarkDone(resize: Resize) {
  <button
    key="{resize.from} {resize.to}"
    class="large primary"
    disabled={mark_done.running}
    on.click={mark_done(resize)}
  >
    <Icon name={icons.check}/>"Mark done"
  </button>
}
