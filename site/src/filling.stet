// Turns a limit and a list of services into their shares, and states the rules that those keep.
import ./promises { cannot_rise, differ_only_today, has_no_complaint, least_during, open_during }
import ./service { Limit, Service, max_services }
import ./share { Share, at_minimum, peak }
import ./water { fill_to, highest_fit, limit_for_one_more }

pub type Outcome = short(missing: Int) | shared(List<Share>)

pub fn allocate(services: [Service], limit: Limit) -> Outcome {
  require services.size <= max_services
  claim never panics
  claim terminates

  // There's no allocation just when the minimums can't fit, and then the shortfall is exact.
  claim (result is :short(_))
    == (any service in services { least_during(services, service) > limit })
  claim if result is :short(missing) {
    (every service in services { least_during(services, service) <= limit + missing })
      and (any service in services { least_during(services, service) == limit + missing })
  }

  // Each service gets one share, from its minimum to what it would like.
  claim if result is :shared(shares) {
    shares.map(share => share.service) == services and every share in shares {
      share.service.minimum <= share.per_instance <= share.service.wanted
    }
  }

  // The database never runs out, whichever service is deploying.
  claim if result is :shared(shares) {
    every deploying in shares { open_during(shares, deploying) <= limit }
  }

  // The shares are fair, and as large as fair shares can be.
  claim if result is :shared(shares) {
    every share in shares {
      every other in shares { has_no_complaint(share, other) }
    }
  }

  claim if result is :shared(shares) {
    every share in shares {
      share.per_instance == share.service.wanted or cannot_rise(shares, share, limit)
    }
  }

  needed = peak(at_minimum(services))
  if needed > limit { return :short(needed - limit) }

  height = highest_fit(services, limit)
  shares = fill_to(services, height)
  prove every share in shares { not share.is_hungry() or cannot_rise(shares, share, limit) } by {
    if share.is_hungry() { water.nobody_can_rise(services, height, limit, share) }
  }

  :shared(shares)
}

pub proof fn order_changes_nothing(services: [Service], reordered: [Service], limit: Limit) {
  require services.size <= max_services and is_permutation(services, reordered)
  claim match (allocate(services, limit), allocate(reordered, limit)) {
    (:shared(before), :shared(after)) => is_permutation(before, after)
    (:short(before), :short(after)) => before == after
    else => false
  }

  water.minimums_ignore_order(services, reordered)
  if peak(at_minimum(services)) <= limit {
    water.height_ignores_order(services, reordered, limit)
    water.filling_ignores_order(services, reordered, highest_fit(services, limit))
  }
}

pub proof fn today_changes_no_share(services: [Service], others: [Service], limit: Limit) {
  require services.size <= max_services and differ_only_today(services, others)
  claim match (allocate(services, limit), allocate(others, limit)) {
    (:shared(before), :shared(after)) => every i in 0..services.size {
      before[i].per_instance == after[i].per_instance
    }
    (:short(before), :short(after)) => before == after
    else => false
  }

  water.peak_follows_totals(at_minimum(services), at_minimum(others))
  if peak(at_minimum(services)) <= limit { water.height_ignores_today(services, others, limit) }
}

pub proof fn a_higher_limit_takes_from_nobody(services: [Service], lower: Limit, higher: Limit) {
  require services.size <= max_services and lower <= higher
  claim if allocate(services, lower) is :shared(before) {
    allocate(services, higher) is :shared(after)
      and every i in 0..services.size { before[i].per_instance <= after[i].per_instance }
  }

  if peak(at_minimum(services)) <= lower {
    water.nothing_higher_fits(services, highest_fit(services, lower), higher)
  }
}

// "Gets 12 at a limit of 430" is exact: that limit gives the service 12, and no lower one gives it
// more than it has. If no limit is named, there's none that would.
pub proof fn the_promised_limit_is_exact(
  services: [Service],
  limit: Limit,
  shares: List<Share>,
  at: Int,
  tried: Limit,
) {
  require services.size <= max_services and allocate(services, limit) == :shared(shares)
  require 0 <= at < shares.size and shares[at].per_instance < shares[at].service.wanted

  spec size = shares[at].per_instance
  spec promised = limit_for_one_more(services, shares[at])

  claim if promised == some(tried) {
    tried > limit
      and allocate(services, tried) is :shared(after)
      and after[at].per_instance == size + 1
  }

  claim if allocate(services, tried) is :shared(after) and after[at].per_instance > size {
    promised is some(enough) and enough <= tried
  }

  water.grows_when_its_tick_fits(services, shares[at], limit)
  if peak(at_minimum(services)) <= tried {
    water.grows_when_its_tick_fits(services, shares[at], tried)
  }
}
