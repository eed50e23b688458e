import ./state
import ./views/limit { LimitControl }
import ./views/pools { Pools }
import ./views/shortfall { Shortfall }
import ./views/vessels { Vessels }

view Page() {
  <div class="page light">
    <header>
      <h1>"Waterline"</h1>
      <p>"Fair database pool sizes, with room to redeploy."</p>
    </header>
    <main>
      <div class="overview">
        <LimitControl/>
        if state.outcome is :short(missing) { <Shortfall missing={missing}/> }
        if state.allocated is some(allocation) and not allocation.shares.is_empty() {
          <Vessels allocation={allocation}/>
        }
      </div>
      <div class="details">
        <Pools/>
      </div>
    </main>
  </div>
}
