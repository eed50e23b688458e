// Lemmas for the claims in rollout.stet.
part of rollout

spec fn is_smallest_first(resizes: [Resize]) -> Bool {
  every j in 0..resizes.size {
    every i in 0..j { resizes[i].new_total() <= resizes[j].new_total() }
  }
}

spec fn is_in_redeploy_order(resizes: [Resize]) -> Bool {
  every j in 0..resizes.size {
    every i in 0..j { not redeploy_order(resizes[j]) < redeploy_order(resizes[i]) }
  }
}

// Once all the resizes are made, the slack is enough to deploy any one of them again.
spec fn ends_with_slack(resizes: [Resize], at_first: Int, limit: Int) -> Bool {
  every resize in resizes { at_first - freed_by(resizes) + resize.new_total() <= limit }
}

proof fn resizes_add_up(shares: [Share]) {
  claim open_today(shares.map(share => share.service)) - freed_by(resizes_needed(shares))
    == shares.sum(share => share.service.instances * share.per_instance)

  if shares.size > 0 { resizes_add_up(shares[..shares.size - 1]) }
}

proof fn shares_leave_slack(services: [Service], shares: List<Share>, limit: Limit) {
  require services.size <= max_services and allocate(services, limit) == :shared(shares)
  claim ends_with_slack(resizes_needed(shares), open_today(services), limit)

  resizes_add_up(shares)
}

proof fn pools_lose_what_is_freed(steps: [Step], at_first: Int) {
  claim in_pools(at_first, steps) == at_first - freed_by(steps.map(step => step.resize))

  if steps.size > 0 { pools_lose_what_is_freed(steps[..steps.size - 1], at_first) }
}

proof fn a_cut_fits(cuts: [Resize], at: Int, slack: Int) {
  require is_smallest_first(cuts) and all_fit(cuts, slack) and 0 <= at < cuts.size
  require every cut in cuts { cut.freed() > 0 }
  claim freed_by(cuts) - freed_by(cuts[..at]) + cuts[at].new_total() <= slack

  total = cuts[at].new_total()
  prove cuts == cuts[..at] + cuts[at..]
  prove freed_from(cuts[..at], total) >= 0
}

proof fn a_redeploy_fits(
  restarts: [Resize],
  cuts: [Resize],
  rises: [Resize],
  at: Int,
  at_first: Int,
  limit: Int,
) {
  spec order = restarts + cuts + rises

  require restarts.size <= at < order.size and ends_with_slack(order, at_first, limit)
  require is_smallest_first(cuts) and all_fit(cuts, limit - at_first + freed_by(restarts + cuts))
  require cuts.all(cut => cut.freed() > 0) and rises.all(rise => rise.freed() <= 0)

  claim at_first - freed_by(order[..at]) + order[at].new_total() <= limit

  if at < restarts.size + cuts.size {
    a_cut_fits(cuts, at - restarts.size, limit - at_first + freed_by(restarts + cuts))
  } else {
    prove freed_by(order[at..]) <= 0
  }
}

// `steps` make the resizes in this order, and just the first `restarts` of them are restarts.
spec fn follows(steps: [Step], order: [Resize], restarts: Int) -> Bool {
  steps.map(step => step.resize) == order
    and every at in 0..steps.size { (steps[at].kind is :restart) == (at < restarts) }
}

proof fn this_order_is_safe(
  steps: [Step],
  resizes: [Resize],
  restarts: [Resize],
  other_cuts: [Resize],
  at_first: Int,
  limit: Int,
) {
  spec cuts = resizes.filter(resize => resize.is_cut())
  spec rises = resizes.filter(resize => not resize.is_cut())
  spec order = restarts + other_cuts + rises

  require follows(steps, order, restarts.size) and is_permutation(restarts + other_cuts, cuts)
  require ends_with_slack(resizes, at_first, limit)
  require is_smallest_first(other_cuts) and all_fit(other_cuts, limit - at_first + freed_by(cuts))

  claim is_permutation(order, resizes)
  claim is_safe(steps, at_first, limit)

  permutation_partition(resizes, resize => resize.is_cut(), resize => not resize.is_cut())
  prove is_permutation(order, resizes)
  prove ends_with_slack(order, at_first, limit)
  prove every cut in restarts + other_cuts { cut.is_cut() }
  prove other_cuts.all(cut => cut.freed() > 0) and rises.all(rise => rise.freed() <= 0)
  prove freed_by(restarts + other_cuts) == freed_by(cuts)
  prove every at in restarts.size..steps.size {
    in_pools(at_first, steps[..at]) + steps[at].resize.new_total() <= limit
  } by {
    pools_lose_what_is_freed(steps[..at], at_first)
    prove steps[..at].map(step => step.resize) == order[..at]
    a_redeploy_fits(restarts, other_cuts, rises, at, at_first, limit)
  }
}

// Every safe order of these resizes has at least `count` restarts.
spec fn needs_restarts(resizes: [Resize], at_first: Int, limit: Int, count: Int) -> Bool {
  every other: [Step] {
    if is_permutation(other.map(step => step.resize), resizes) and is_safe(other, at_first, limit) {
      count <= restart_count(other)
    }
  }
}

proof fn restarts_are_counted(steps: [Step], count: Int) {
  require count >= 0 and every at in 0..steps.size { (steps[at].kind is :restart) == (at < count) }
  claim restart_count(steps) == min(count, steps.size)

  if steps.size > 0 { restarts_are_counted(steps[..steps.size - 1], count) }
}

spec fn cuts_in(steps: [Step]) -> [Resize] {
  steps.map(step => step.resize).filter(resize => resize.is_cut())
}

spec fn redeployed_cuts(steps: [Step]) -> [Resize] {
  steps.filter(step => step.kind is not :restart and step.resize.is_cut()).map(step => step.resize)
}

proof fn a_safe_order_starts_safely(steps: [Step], at_first: Int, limit: Int) {
  require steps.size > 0 and is_safe(steps, at_first, limit)
  claim is_safe(steps[..steps.size - 1], at_first, limit)
}

// Of the redeployed cuts with at least this total, the first runs before any of them frees a thing.
proof fn the_first_needs_slack(steps: [Step], at_first: Int, limit: Int, total: Int) {
  require is_safe(steps, at_first, limit)

  spec lowest = at_first - freed_by(cuts_in(steps))
  spec yet_to_free = freed_from(redeployed_cuts(steps), total)
  claim in_pools(at_first, steps) >= lowest
  claim if redeployed_cuts(steps).any(cut => cut.new_total() >= total) {
    lowest + yet_to_free + total <= limit
  } else {
    yet_to_free == 0
  }

  if steps.size > 0 {
    a_safe_order_starts_safely(steps, at_first, limit)
    the_first_needs_slack(steps[..steps.size - 1], at_first, limit, total)
    the_last_step_adds(steps)
  }
}

proof fn the_last_step_adds(steps: [Step]) {
  require steps.size > 0

  spec earlier = steps[..steps.size - 1]
  spec last = steps[steps.size - 1]
  claim cuts_in(steps)
    == if last.resize.is_cut() { cuts_in(earlier) + [last.resize] } else { cuts_in(earlier) }
  claim redeployed_cuts(steps)
    == if last.kind is not :restart and last.resize.is_cut() {
      redeployed_cuts(earlier) + [last.resize]
    } else {
      redeployed_cuts(earlier)
    }
}

proof fn other_cuts_are_restarts(steps: [Step]) {
  claim cuts_in(steps).size - redeployed_cuts(steps).size <= restart_count(steps)

  if steps.size > 0 { other_cuts_are_restarts(steps[..steps.size - 1]) }
}

proof fn a_safe_order_is_an_option(steps: [Step], resizes: [Resize], at_first: Int, limit: Int) {
  require is_permutation(steps.map(step => step.resize), resizes)
    and is_safe(steps, at_first, limit)
  require resizes.all_distinct(resize => resize.name_key)

  spec cuts = resizes.filter(resize => resize.is_cut())
  spec slack = limit - at_first + freed_by(cuts)
  spec chosen = redeployed_cuts(steps)
  claim is_an_option(chosen, cuts, slack)
  claim cuts.size - chosen.size <= restart_count(steps)

  permutation_filter(steps.map(step => step.resize), resizes, resize => resize.is_cut())
  prove freed_by(cuts_in(steps)) == freed_by(cuts) and cuts_in(steps).size == cuts.size
  other_cuts_are_restarts(steps)
  permutation_distinct(steps.map(step => step.resize), resizes, resize => resize.name_key)
  prove steps.all_distinct(step => step.resize)
  prove chosen.all_distinct(cut => cut)
  prove chosen.all(cut => cuts.has(cut))
  prove every cut in chosen {
    freed_from(chosen, cut.new_total()) + cut.new_total() <= slack
  } by {
    the_first_needs_slack(steps, at_first, limit, cut.new_total())
  }
}

proof fn no_order_does_better(resizes: [Resize], at_first: Int, limit: Int, most: Int) {
  spec cuts = resizes.filter(resize => resize.is_cut())

  require every other: [Resize] {
    if is_an_option(other, cuts, limit - at_first + freed_by(cuts)) { other.size <= most }
  }

  claim if resizes.all_distinct(resize => resize.name_key) {
    needs_restarts(resizes, at_first, limit, cuts.size - most)
  }

  if not resizes.all_distinct(resize => resize.name_key) { return }
  prove every other: [Step] {
    if is_permutation(other.map(step => step.resize), resizes) and is_safe(other, at_first, limit) {
      cuts.size - most <= restart_count(other)
    }
  } by {
    if is_permutation(other.map(step => step.resize), resizes) and is_safe(other, at_first, limit) {
      a_safe_order_is_an_option(other, resizes, at_first, limit)
    }
  }
}

// The order that `steps_for` takes is safe, and no safe one has fewer restarts.
proof fn this_order_is_best(
  resizes: [Resize],
  restarts: [Resize],
  other_cuts: [Resize],
  at_first: Int,
  limit: Int,
) {
  spec cuts = resizes.filter(resize => resize.is_cut())
  spec order = restarts + other_cuts + resizes.filter(resize => not resize.is_cut())
  spec slack = limit - at_first + freed_by(cuts)

  require ends_with_slack(resizes, at_first, limit)
  require is_permutation(restarts + other_cuts, cuts) and is_smallest_first(other_cuts)
  require all_fit(other_cuts, slack) and every other: [Resize] {
    if is_an_option(other, cuts, slack) { other.size <= other_cuts.size }
  }

  claim is_permutation(order, resizes)
  claim every steps: [Step] {
    if follows(steps, order, restarts.size) {
      is_safe(steps, at_first, limit) and restart_count(steps) == restarts.size
    }
  }

  claim if resizes.all_distinct(resize => resize.name_key) {
    needs_restarts(resizes, at_first, limit, restarts.size)
  }

  no_order_does_better(resizes, at_first, limit, other_cuts.size)
  prove every steps: [Step] {
    if follows(steps, order, restarts.size) {
      is_safe(steps, at_first, limit) and restart_count(steps) == restarts.size
    }
  } by {
    if follows(steps, order, restarts.size) {
      this_order_is_safe(steps, resizes, restarts, other_cuts, at_first, limit)
      restarts_are_counted(steps, restarts.size)
    }
  }
}

proof fn names_stay_distinct(shares: [Share]) {
  require shares.all_distinct(share => as_read(share.service.name))
  require every share in shares { sort_key(share.service.name) returns _ }
  claim resizes_needed(shares).all_distinct(resize => resize.name_key)
}

proof fn resizes_ignore_order(shares: [Share], reordered: [Share]) {
  require is_permutation(shares, reordered)
  claim is_permutation(resizes_needed(shares), resizes_needed(reordered))
}

proof fn sorting_ignores_order(resizes: [Resize], reordered: [Resize]) {
  require resizes.size <= max_services and is_permutation(resizes, reordered)
  require resizes.all_distinct(resize => resize.name_key)
  require is_in_redeploy_order(resizes) and is_in_redeploy_order(reordered)
  claim identical(resizes, reordered)

  permutation_sorted(reordered, resizes, (a, b) => redeploy_order(a) < redeploy_order(b))
}
