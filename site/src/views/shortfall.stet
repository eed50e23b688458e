import ../service { Limit }
import ../share { at_minimum }
import ../state
import ../wording

pub view Shortfall(missing: Int) {
  live limit = state.current.limit

  <section class="shortfall">
    <h2 role="alert">"Short by {wording.connections(missing)}"</h2>
    <p>{wording.shortfall(at_minimum(state.current.services), @limit)}</p>
    <p>"No pool sizes are safe. Raise the limit, run fewer instances or lower a minimum."</p>
    if Limit.of(@limit + missing) is some(enough) {
      <button class="large" on.click={state.set_limit(enough)}>
        "Raise the limit to {enough.with_commas()}"
      </button>
    }
  </section>
}
