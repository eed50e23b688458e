// Puts together all that follows from a plan, for both the page and the summary.
import ./allocation { Allocation }
import ./filling { allocate }
import ./plan { Plan }
import ./rollout { Rollout, roll_out }
import ./service { Limit }
import ./share { Share, at_minimum }

// `minimums` has everyone at their minimum, which takes `missing` more than the limit.
pub data Shortfall { minimums: List<Share>, limit: Limit, missing: Int }

// There's no allocation unless the minimums fit, so nothing can show one during a shortfall.
pub type Sharing = short(Shortfall) | shared(Allocation)

pub data Results { sharing: Sharing, rollout: Rollout }

pub fn Results.new(plan: Plan) -> Results {
  Plan { limit, services } = plan
  sharing: Sharing = match allocate(services, limit) {
    :short(missing) => :short(Shortfall { minimums: at_minimum(services), limit, missing })
    :shared(shares) => :shared(Allocation(shares, limit))
  }

  Results { sharing, rollout: roll_out(services, limit) }
}

pub fn Results.limit(self) -> Limit {
  match @sharing {
    :short(shortfall) => shortfall.limit
    :shared(allocation) => allocation.limit
  }
}

// There are none during a shortfall.
pub fn Results.shares(self) -> List<Share> {
  if @sharing is :shared(allocation) { allocation.shares } else { [] }
}
