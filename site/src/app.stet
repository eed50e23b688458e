import ./state
import ./views/limit { LimitControl }
import ./views/pools { Pools }
import ./views/shortfall { Shortfall }

view Page() {
  <div class="page light">
    <header>
      <h1>"Waterline"</h1>
      <p>"Fair database pool sizes, with room to redeploy."</p>
    </header>
    <main>
      <div class="overview">
        if state.outcome is :short(missing) { <Shortfall missing={missing}/> }
        <LimitControl/>
      </div>
      <div class="details">
        <Pools/>
      </div>
    </main>
  </div>
}
