// What the page promises, in terms that don't depend on how the shares are worked out. None of this
// is built. The claims in filling.stet, allocation.stet and rollout.stet say that the code keeps
// each promise.
import ./allocation { Allocation, Cap, Turn }
import ./names { sort_key }
import ./resize { Resize }
import ./rollout { Step }
import ./service { Service }
import ./share { Share }

// The connections that are open while one service runs double.
pub spec fn open_during(shares: [Share], deploying: Share) -> Int {
  shares.sum(share => share.service.instances * share.per_instance)
    + deploying.service.instances * deploying.per_instance
}

// The same, if everyone were cut to the least that they can run on.
pub spec fn least_during(services: [Service], deploying: Service) -> Int {
  services.sum(service => service.instances * service.minimum)
    + deploying.instances * deploying.minimum
}

// A service that wants more is only outdone by another's minimum, or by one connection that went to
// a service with fewer instances.
pub spec fn has_no_complaint(share: Share, other: Share) -> Bool {
  share.per_instance == share.service.wanted
    or other.per_instance <= share.per_instance
    or other.per_instance == other.service.minimum
    or (other.per_instance == share.per_instance + 1
      and other.service.instances < share.service.instances)
}

// The connections that `share` would have in all if `asking` got one more for each instance, along
// with everyone who wants more and has as good a claim to it.
pub spec fn total_if_raised(share: Share, asking: Share) -> Int {
  has_as_good_a_claim = share.per_instance < asking.per_instance
    or (share.per_instance == asking.per_instance
      and share.service.instances <= asking.service.instances)
  rises = share.per_instance < share.service.wanted and has_as_good_a_claim
  share.service.instances * (if rises { share.per_instance + 1 } else { share.per_instance })
}

// Raising `asking` in that way would take some deployment over the limit.
pub spec fn cannot_rise(shares: [Share], asking: Share, limit: Int) -> Bool {
  any deploying in shares {
    shares.sum(share => total_if_raised(share, asking)) + total_if_raised(deploying, asking) > limit
  }
}

// The costliest deployment leaves just `spare` connections unused.
pub spec fn leaves_spare(shares: [Share], limit: Int, spare: Int) -> Bool {
  if shares.is_empty() { return spare == limit }
  (every deploying in shares { open_during(shares, deploying) + spare <= limit })
    and (any deploying in shares { open_during(shares, deploying) + spare == limit })
}

// `share` wants more, and nobody else who does has less, or as much on fewer instances.
pub spec fn is_next_in_line(shares: [Share], share: Share) -> Bool {
  share.per_instance < share.service.wanted and every other in shares {
    other.per_instance >= other.service.wanted
      or other.per_instance > share.per_instance
      or (other.per_instance == share.per_instance
        and other.service.instances >= share.service.instances)
  }
}

// If `asking` were raised in its turn, the costliest deployment would take just `needed`.
pub spec fn raise_needs(shares: [Share], asking: Share, needed: Int) -> Bool {
  running = shares.sum(share => total_if_raised(share, asking))
  (every deploying in shares { running + total_if_raised(deploying, asking) <= needed })
    and (any deploying in shares { running + total_if_raised(deploying, asking) == needed })
}

// `turn` names just those who are next in line. They stand at its waterline, and to run, they would
// take one more connection for each of their instances.
pub spec fn is_next_turn(shares: [Share], turn: Turn) -> Bool {
  turn.takers == shares.filter(share => is_next_in_line(shares, share))
    and not turn.takers.is_empty()
    and (every taker in turn.takers { taker.per_instance == turn.level })
    and turn.running == turn.takers.sum(taker => taker.service.instances)
    and turn.held_back >= 0
}

// What the sentence for each cap asserts.
pub spec fn is_true_of(cap: Cap, share: Share, allocation: Allocation) -> Bool {
  (size, service) = (share.per_instance, share.service)
  match cap {
    :met => size == service.wanted
    :at_minimum(turn) =>
      stops(turn, share, allocation) and size == service.minimum and size > turn.level
    :ahead(turn) => stops(turn, share, allocation)
      and size == turn.level + 1
      and size > service.minimum
      and every taker in turn.takers { service.instances < taker.service.instances }
    :next_in_line(turn) => stops(turn, share, allocation)
      and size == turn.level
      and turn.takers.has(share)
      and every taker in turn.takers { service.instances == taker.service.instances }
    :waiting(turn) => stops(turn, share, allocation)
      and size == turn.level
      and every taker in turn.takers { service.instances > taker.service.instances }
  }
}

// `share` wants more, and `turn` comes next, and costs more than is spare.
pub spec fn stops(turn: Turn, share: Share, allocation: Allocation) -> Bool {
  share.per_instance < share.service.wanted
    and allocation.next == some(turn)
    and turn.running + turn.held_back > allocation.spare >= 0
}

// Every deployment stays within the limit once the service at `at` has `extra` more instances, each
// at its share.
pub spec fn fits_grown(shares: [Share], at: Int, extra: Int, limit: Int) -> Bool {
  added = extra * shares[at].per_instance
  every deploying in 0..shares.size {
    doubled = if deploying == at { added } else { 0 }
    open_during(shares, shares[deploying]) + added + doubled <= limit
  }
}

pub spec fn differ_only_today(services: [Service], others: [Service]) -> Bool {
  others.size == services.size and every i in 0..services.size {
    others[i] == Service { ..services[i], today: others[i].today }
  }
}

pub spec fn open_today(services: [Service]) -> Int {
  services.sum(service => service.instances * (service.today else 0))
}

// What a resize adds to the pools, which is negative for a cut.
pub spec fn growth(resize: Resize) -> Int {
  resize.service.instances * resize.to - resize.service.instances * resize.from
}

// What's in the pools once these steps have been taken.
pub spec fn in_pools(at_first: Int, taken: [Step]) -> Int {
  at_first + taken.sum(step => growth(step.resize))
}

// Each service that doesn't run its share has to go from what it runs to that share.
pub spec fn resizes_needed(shares: [Share]) -> [Resize] {
  shares
    .map(share => Resize {
      service: share.service,
      from: share.service.today else 0,
      to: share.per_instance,
      name_key: sort_key(share.service.name),
    })
    .filter(resize => resize.from != resize.to)
}

// There's one step for each of those resizes, and no other step.
pub spec fn reaches(shares: [Share], steps: [Step]) -> Bool {
  is_permutation(steps.map(step => step.resize), resizes_needed(shares))
}

// No redeploy passes the limit, and every restart is a cut. This ignores the steps' own figures.
pub spec fn is_safe(steps: [Step], at_first: Int, limit: Int) -> Bool {
  every at in 0..steps.size {
    Resize { service, from, to, .. } = steps[at].resize
    if steps[at].kind is :restart {
      to < from
    } else {
      in_pools(at_first, steps[..at]) + service.instances * to <= limit
    }
  }
}

// Each step gives just what's in the pools after it, and each redeploy its true peak.
pub spec fn has_true_figures(steps: [Step], at_first: Int) -> Bool {
  every at in 0..steps.size {
    Step { resize, kind, pools_after } = steps[at]
    before = in_pools(at_first, steps[..at])
    pools_after == before + growth(resize)
      and if kind is :redeploy(peak) { peak == before + resize.service.instances * resize.to }
  }
}

pub spec fn restart_count(steps: [Step]) -> Int { steps.count(step => step.kind is :restart) }
