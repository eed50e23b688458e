// Bars that show how the limit is spent. The whole width of each is the limit.
import ../allocation { Allocation }
import ../share { costliest, in_use, reserve }
import ../wording

pub view Budget(allocation: Allocation) {
  live running = in_use(allocation.shares)
  live held = reserve(allocation.shares)

  <section class="budget" aria-label="Where the connections go">
    <Bar running={@running} doubled={@held} limit={allocation.limit}/>
    <ul>
      <li><i class="running"></i><b>{@running.with_commas()}</b>" in pools"</li>
      <li><i class="doubled"></i><b>{@held.with_commas()}</b>" for a deploy"</li>
      <li><i></i><b>{allocation.spare.with_commas()}</b>" spare"</li>
    </ul>
  </section>
}

pub view Deployments(allocation: Allocation) {
  live running = in_use(allocation.shares)

  Allocation { shares, limit, .. } = allocation

  <section class="deployments">
    <h2>"If one of them redeploys"</h2>
    <p>
      "Old and new instances overlap, so that service runs double. It costs the most for "
      "{wording.names_of(costliest(shares))}, so the plan holds back "
      "{wording.connections(reserve(shares))}. Deploy one service at a time."
    </p>
    <ol>
      for share in shares.sorted_by(it => -it.total()) key share.service.id {
        <li>
          <b>{share.service.name}</b>
          <span>
            "peaks at {(@running + share.total()).with_commas()} of {limit.with_commas()}"
          </span>
          <Bar running={@running} doubled={share.total()} limit={limit}/>
        </li>
      }
    </ol>
  </section>
}

view Bar(running: Int, doubled: Int, limit: Int) {
  <div class="bar" aria-hidden="true">
    <div class="running" style.width="{F64(running * 100) / F64(limit)}%"></div>
    <div class="doubled" style.width="{F64(doubled * 100) / F64(limit)}%"></div>
  </div>
}
