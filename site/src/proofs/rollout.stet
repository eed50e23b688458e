// Lemmas for the claims in rollout.stet.
part of rollout

spec fn is_smallest_first(changes: [Change]) -> Bool {
  every j in 0..changes.size {
    every i in 0..j { changes[i].new_total() <= changes[j].new_total() }
  }
}

spec fn is_in_redeploy_order(changes: [Change]) -> Bool {
  every j in 0..changes.size {
    every i in 0..j { not redeploy_order(changes[j]) < redeploy_order(changes[i]) }
  }
}

// Once all the changes are made, the slack is enough to deploy any one of them again.
spec fn ends_with_slack(changes: [Change], at_first: Int, limit: Int) -> Bool {
  every change in changes { at_first - freed_by(changes) + change.new_total() <= limit }
}

proof fn changes_add_up(shares: [Share]) {
  claim open_today(shares.map(share => share.service)) - freed_by(changes_needed(shares))
    == shares.sum(share => share.service.instances * share.per_instance)

  if shares.size > 0 { changes_add_up(shares[..shares.size - 1]) }
}

proof fn shares_leave_slack(services: [Service], shares: List<Share>, limit: Limit) {
  require services.size <= max_services and allocate(services, limit) == :shared(shares)
  claim ends_with_slack(changes_needed(shares), open_today(services), limit)

  changes_add_up(shares)
}

proof fn fit_ignores_order(cuts: [Change], reordered: [Change], slack: Int) {
  require is_permutation(cuts, reordered) and all_fit(cuts, slack)
  claim all_fit(reordered, slack)
}

proof fn pools_lose_what_is_freed(steps: [Step], at_first: Int) {
  claim in_pools(at_first, steps) == at_first - freed_by(steps.map(step => step.change))

  if steps.size > 0 { pools_lose_what_is_freed(steps[..steps.size - 1], at_first) }
}

proof fn a_cut_fits(cuts: [Change], at: Int, slack: Int) {
  require is_smallest_first(cuts) and all_fit(cuts, slack) and 0 <= at < cuts.size
  require every cut in cuts { cut.freed() > 0 }
  claim freed_by(cuts) - freed_by(cuts[..at]) + cuts[at].new_total() <= slack

  total = cuts[at].new_total()
  prove cuts == cuts[..at] + cuts[at..]
  prove freed_from(cuts[..at], total) >= 0
}

proof fn a_redeploy_fits(
  restarts: [Change],
  cuts: [Change],
  rises: [Change],
  at: Int,
  at_first: Int,
  limit: Int,
) {
  spec order = restarts + cuts + rises

  require restarts.size <= at < order.size and ends_with_slack(order, at_first, limit)
  require is_smallest_first(cuts) and all_fit(cuts, limit - at_first + freed_by(restarts + cuts))
  require cuts.all(cut => cut.freed() > 0) and rises.all(rise => rise.freed() <= 0)

  claim at_first - freed_by(order[..at]) + order[at].new_total() <= limit

  if at < restarts.size + cuts.size {
    a_cut_fits(cuts, at - restarts.size, limit - at_first + freed_by(restarts + cuts))
  } else {
    prove freed_by(order[at..]) <= 0
  }
}

proof fn this_order_is_safe(
  steps: [Step],
  changes: [Change],
  restarts: [Change],
  other_cuts: [Change],
  at_first: Int,
  limit: Int,
) {
  spec cuts = changes.filter(change => change.is_cut())
  spec rises = changes.filter(change => not change.is_cut())
  spec order = restarts + other_cuts + rises

  require steps.map(step => step.change) == order and is_permutation(restarts + other_cuts, cuts)
  require every at in 0..steps.size { (steps[at].kind is :restart) == (at < restarts.size) }
  require ends_with_slack(changes, at_first, limit)
  require is_smallest_first(other_cuts) and all_fit(other_cuts, limit - at_first + freed_by(cuts))

  claim is_permutation(order, changes)
  claim is_safe(steps, at_first, limit)

  permutation_partition(changes, change => change.is_cut(), change => not change.is_cut())
  prove is_permutation(order, changes)
  prove ends_with_slack(order, at_first, limit)
  prove every cut in restarts + other_cuts { cut.is_cut() }
  prove other_cuts.all(cut => cut.freed() > 0) and rises.all(rise => rise.freed() <= 0)
  prove freed_by(restarts + other_cuts) == freed_by(cuts)
  prove every at in restarts.size..steps.size {
    in_pools(at_first, steps[..at]) + steps[at].change.new_total() <= limit
  } by {
    pools_lose_what_is_freed(steps[..at], at_first)
    prove steps[..at].map(step => step.change) == order[..at]
    a_redeploy_fits(restarts, other_cuts, rises, at, at_first, limit)
  }
}

// Every safe order of these changes has at least `count` restarts.
spec fn needs_restarts(changes: [Change], at_first: Int, limit: Int, count: Int) -> Bool {
  every other: [Step] {
    if is_permutation(other.map(step => step.change), changes) and is_safe(other, at_first, limit) {
      count <= restart_count(other)
    }
  }
}

proof fn restarts_are_counted(steps: [Step], count: Int) {
  require count >= 0 and every at in 0..steps.size { (steps[at].kind is :restart) == (at < count) }
  claim restart_count(steps) == min(count, steps.size)

  if steps.size > 0 { restarts_are_counted(steps[..steps.size - 1], count) }
}

spec fn cuts_in(steps: [Step]) -> [Change] {
  steps.map(step => step.change).filter(change => change.is_cut())
}

spec fn redeployed_cuts(steps: [Step]) -> [Change] {
  steps.filter(step => step.kind is not :restart and step.change.is_cut()).map(step => step.change)
}

proof fn a_safe_order_starts_safely(steps: [Step], at_first: Int, limit: Int) {
  require steps.size > 0 and is_safe(steps, at_first, limit)
  claim is_safe(steps[..steps.size - 1], at_first, limit)
}

// Of the redeployed cuts with at least this total, the first runs before any of them frees a thing.
proof fn the_first_needs_slack(steps: [Step], at_first: Int, limit: Int, total: Int) {
  require is_safe(steps, at_first, limit)

  spec lowest = at_first - freed_by(cuts_in(steps))
  spec yet_to_free = freed_from(redeployed_cuts(steps), total)
  claim in_pools(at_first, steps) >= lowest
  claim if redeployed_cuts(steps).any(cut => cut.new_total() >= total) {
    lowest + yet_to_free + total <= limit
  } else {
    yet_to_free == 0
  }

  if steps.size > 0 {
    a_safe_order_starts_safely(steps, at_first, limit)
    the_first_needs_slack(steps[..steps.size - 1], at_first, limit, total)
    the_last_step_adds(steps)
  }
}

proof fn the_last_step_adds(steps: [Step]) {
  require steps.size > 0

  spec earlier = steps[..steps.size - 1]
  spec last = steps[steps.size - 1]
  claim cuts_in(steps)
    == if last.change.is_cut() { cuts_in(earlier) + [last.change] } else { cuts_in(earlier) }
  claim redeployed_cuts(steps)
    == if last.kind is not :restart and last.change.is_cut() {
      redeployed_cuts(earlier) + [last.change]
    } else {
      redeployed_cuts(earlier)
    }
}

proof fn other_cuts_are_restarts(steps: [Step]) {
  claim cuts_in(steps).size - redeployed_cuts(steps).size <= restart_count(steps)

  if steps.size > 0 { other_cuts_are_restarts(steps[..steps.size - 1]) }
}

proof fn a_safe_order_is_an_option(steps: [Step], changes: [Change], at_first: Int, limit: Int) {
  require is_permutation(steps.map(step => step.change), changes)
    and is_safe(steps, at_first, limit)
  require changes.all_distinct(change => change.name_key)

  spec cuts = changes.filter(change => change.is_cut())
  spec slack = limit - at_first + freed_by(cuts)
  spec chosen = redeployed_cuts(steps)
  claim is_an_option(chosen, cuts, slack)
  claim cuts.size - chosen.size <= restart_count(steps)

  permutation_filter(steps.map(step => step.change), changes, change => change.is_cut())
  prove freed_by(cuts_in(steps)) == freed_by(cuts) and cuts_in(steps).size == cuts.size
  other_cuts_are_restarts(steps)
  permutation_distinct(steps.map(step => step.change), changes, change => change.name_key)
  prove steps.all_distinct(step => step.change)
  prove chosen.all_distinct(cut => cut)
  prove chosen.all(cut => cuts.has(cut))
  prove every cut in chosen {
    freed_from(chosen, cut.new_total()) + cut.new_total() <= slack
  } by {
    the_first_needs_slack(steps, at_first, limit, cut.new_total())
  }
}

proof fn no_order_does_better(changes: [Change], at_first: Int, limit: Int, most: Int) {
  spec cuts = changes.filter(change => change.is_cut())

  require every other: [Change] {
    if is_an_option(other, cuts, limit - at_first + freed_by(cuts)) { other.size <= most }
  }

  claim if changes.all_distinct(change => change.name_key) {
    needs_restarts(changes, at_first, limit, cuts.size - most)
  }

  if not changes.all_distinct(change => change.name_key) { return }
  prove every other: [Step] {
    if is_permutation(other.map(step => step.change), changes) and is_safe(other, at_first, limit) {
      cuts.size - most <= restart_count(other)
    }
  } by {
    if is_permutation(other.map(step => step.change), changes) and is_safe(other, at_first, limit) {
      a_safe_order_is_an_option(other, changes, at_first, limit)
    }
  }
}

proof fn names_stay_distinct(shares: [Share]) {
  require shares.all_distinct(share => as_read(share.service.name))
  require every share in shares { sort_key(share.service.name) returns _ }
  claim changes_needed(shares).all_distinct(change => change.name_key)
}

proof fn changes_ignore_order(shares: [Share], reordered: [Share]) {
  require is_permutation(shares, reordered)
  claim is_permutation(changes_needed(shares), changes_needed(reordered))
}

proof fn sorting_ignores_order(changes: [Change], reordered: [Change]) {
  require changes.size <= max_services and is_permutation(changes, reordered)
  require changes.all_distinct(change => change.name_key)
  require is_in_redeploy_order(changes) and is_in_redeploy_order(reordered)
  claim identical(changes, reordered)

  permutation_sorted(reordered, changes, (a, b) => redeploy_order(a) < redeploy_order(b))
}
