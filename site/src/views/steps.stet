// The rollout: what today's pools can open, and the steps from there to the shares.
import ../rollout { Step }
import ../state
import ../wording

pub view Steps() {
  <section class="rollout">
    <h2>"The rollout"</h2>
    match state.rollout {
      :unknown(blank) => <p class="remark">{wording.blanks(blank)}</p>
      :short(pools_today) => {
        <PoolsToday total={pools_today}/>
        <p class="remark">"There are no steps until the minimums fit."</p>
      }
      :planned(pools_today, steps) => {
        <PoolsToday total={pools_today}/>
        if steps.is_empty() {
          <p class="remark settled">{wording.nothing_to_change}</p>
        } else {
          <ol>
            for at, step in steps key step.change.service.id {
              <Instruction number={at + 1} step={step}/>
            }
          </ol>
        }
      }
    }
    <Method/>
  </section>
}

view PoolsToday(total: Int) {
  <p class="pools-today" class.over={total > state.current.limit}>
    {wording.pools_today(total, state.current.limit)}
  </p>
}

view Instruction(number: Int, step: Step) {
  <li>
    <b class="number">"{number}."</b>
    <p class="step">
      <b class.restart={step.kind == :restart}>{wording.verb(step.kind)}</b>
      " " <b>{step.change.service.name}</b>
      " " <b class="sizes">{wording.from_to(step.change.from, step.change.to)}</b>
      ", {wording.figures(step)}."
    </p>
    if step.is_outage() { <p class="outage">{wording.outage}</p> }
  </li>
}

view Method() {
  <div class="method">
    <p>
      "Take one step at a time. A redeploy overlaps old and new instances, so it needs room. A "
      "restart needs none, but leaves the service short-handed, so it's a last resort for a cut."
    </p>
    <p>
      "There are as few restarts as is safe, chosen to free the most, and they go first, led by the "
      "one that frees the most. Then come the other cuts, and then the rises, each by smallest new "
      "total. Ties go by name."
    </p>
  </div>
}
