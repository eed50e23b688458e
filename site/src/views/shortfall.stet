import ../results { Shortfall }
import ../service { Limit }
import ../state
import ../wording

pub view ShortfallPanel(shortfall: Shortfall) {
  <section class="shortfall">
    <h2 role="alert">"Short by {wording.connections(shortfall.missing)}"</h2>
    <p>{wording.why_short(shortfall)}</p>
    <p>"No pool sizes are safe. Raise the limit, run fewer instances or lower a minimum."</p>
    if Limit.of(shortfall.limit + shortfall.missing) is some(enough) {
      <button class="large" on.click={state.set_limit(enough)}>
        "Raise the limit to {enough.with_commas()}"
      </button>
    }
  </section>
}
