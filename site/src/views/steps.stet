// The rollout: what today's pools can open, and the steps from there to the shares.
import icons { Icon }
import widgets/toasts
import ../resize { Resize }
import ../rollout { Step }
import ../state
import ../wording

// The next step's button comes up under the thumb, so it's off for longer than a double tap takes.
const double_tap_gap = 600ms

action mark_done(resize: Resize) {
  skip if running

  if not state.mark_done(resize) {
    toasts.show("The steps have just changed, so nothing was marked.", kind: :error)
  }

  await next_draw()
  await sleep(double_tap_gap)
}

// The focus goes too, so that a keyboard or a screen reader carries on from the rollout.
fn go_to_rollout() {
  Window.focus("rollout")
  Window.scroll_to("rollout")
}

pub view StepsButton() {
  if state.results.rollout is :planned(_, steps) and not steps.is_empty() {
    <button class="large to-rollout" on.click={go_to_rollout()}>
      "Rollout: {steps.size.with_noun("step")}"<Icon name={icons.arrow_down}/>
    </button>
  }
}

pub view Steps() {
  <section id="rollout" class="rollout" aria-label="The rollout" tabindex="-1">
    <h2>"The rollout"</h2>
    match state.results.rollout {
      :unknown(blank) => <p class="remark">{wording.blanks(blank)}</p>
      :short(pools_today) => {
        <PoolsToday total={pools_today}/>
        <p class="remark">"There are no steps until the minimums fit."</p>
      }
      :planned(pools_today, steps) => {
        <PoolsToday total={pools_today}/>
        if steps.is_empty() {
          <p class="remark settled">{wording.nothing_to_change}</p>
        } else {
          <p class="caution">{wording.caution(steps)}</p>
          <ol>
            for at, step in steps key step.resize.service.id {
              <Instruction number={at + 1} step={step}/>
            }
          </ol>
        }
      }
    }
    <Method/>
  </section>
}

view PoolsToday(total: Int) {
  <p class="pools-today" class.over={total > state.current.limit}>
    {wording.pools_today(total, state.current.limit)}
  </p>
}

view Instruction(number: Int, step: Step) {
  <li>
    <b class="number">"{number}."</b>
    <p class="step">
      <b class.restart={step.kind == :restart}>{wording.verb(step.kind)}</b>
      " " <b>{step.resize.service.name}</b>
      " " <b class="sizes">{wording.from_to(step.resize.from, step.resize.to)}</b>
      ", {wording.figures(step)}."
    </p>
    if step.is_outage() { <p class="outage">{wording.outage}</p> }
    if number == 1 { <MarkDone resize={step.resize}/> }
  </li>
}

// A press can itself enter a typed limit. The key keeps it from marking a size that wasn't shown.
view MarkDone(resize: Resize) {
  <button
    key="{resize.from} {resize.to}"
    class="large primary"
    disabled={mark_done.running}
    on.click={mark_done(resize)}
  >
    <Icon name={icons.check}/>"Mark done"
  </button>
}

view Method() {
  <div class="method">
    <p>
      "Take one step at a time. A redeploy overlaps old and new instances, so it needs room. A "
      "restart needs none, but leaves the service short-handed, so it's a last resort for a cut."
    </p>
    <p>
      "There are as few restarts as is safe, chosen to free the most, and they go first, led by the "
      "one that frees the most. Then come the other cuts, and then the rises, each by smallest new "
      "total. Ties go by name."
    </p>
  </div>
}
