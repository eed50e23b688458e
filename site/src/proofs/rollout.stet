// Lemmas for the claims in rollout.stet.
part of rollout

spec fn is_smallest_first(changes: [Change]) -> Bool {
  every j in 0..changes.size {
    every i in 0..j { changes[i].new_total() <= changes[j].new_total() }
  }
}

// Once all the changes are made, there's room to deploy any one of them again.
spec fn ends_with_room(changes: [Change], at_first: Int, limit: Int) -> Bool {
  every change in changes { at_first - freed_by(changes) + change.new_total() <= limit }
}

proof fn changes_add_up(shares: [Share]) {
  claim open_today(shares.map(share => share.service)) - freed_by(changes_needed(shares))
    == shares.sum(share => share.service.instances * share.per_instance)

  if shares.size > 0 { changes_add_up(shares[..shares.size - 1]) }
}

proof fn shares_leave_room(services: [Service], shares: List<Share>, limit: Limit) {
  require services.size <= max_services and allocate(services, limit) == :shared(shares)
  claim ends_with_room(changes_needed(shares), open_today(services), limit)

  changes_add_up(shares)
}

proof fn fit_ignores_order(cuts: [Change], reordered: [Change], room: Int) {
  require is_permutation(cuts, reordered) and all_fit(cuts, room)
  claim all_fit(reordered, room)

  prove every total: Int { freed_from(cuts, total) == freed_from(reordered, total) } by {
    permutation_sum(cuts, reordered, cut => if cut.new_total() >= total { cut.freed() } else { 0 })
  }
}

proof fn pools_lose_what_is_freed(steps: [Step], at_first: Int) {
  claim in_pools(at_first, steps) == at_first - freed_by(steps.map(step => step.change))

  if steps.size > 0 { pools_lose_what_is_freed(steps[..steps.size - 1], at_first) }
}

proof fn a_cut_fits(cuts: [Change], at: Int, room: Int) {
  require is_smallest_first(cuts) and all_fit(cuts, room) and 0 <= at < cuts.size
  require every cut in cuts { cut.freed() > 0 }
  claim freed_by(cuts) - freed_by(cuts[..at]) + cuts[at].new_total() <= room

  total = cuts[at].new_total()
  prove cuts == cuts[..at] + cuts[at..]
  prove freed_from(cuts[..at], total) >= 0
  sum_same(
    cuts[at..],
    cut => if cut.new_total() >= total { cut.freed() } else { 0 },
    cut => cut.freed(),
  )
}

proof fn a_redeploy_fits(
  restarts: [Change],
  cuts: [Change],
  rises: [Change],
  at: Int,
  at_first: Int,
  limit: Int,
) {
  spec order = restarts + cuts + rises

  require restarts.size <= at < order.size and ends_with_room(order, at_first, limit)
  require is_smallest_first(cuts) and all_fit(cuts, limit - at_first + freed_by(restarts + cuts))
  require cuts.all(cut => cut.freed() > 0) and rises.all(rise => rise.freed() <= 0)

  claim at_first - freed_by(order[..at]) + order[at].new_total() <= limit

  if at < restarts.size + cuts.size {
    prove order[..at] == restarts + cuts[..at - restarts.size]
    a_cut_fits(cuts, at - restarts.size, limit - at_first + freed_by(restarts + cuts))
  } else {
    prove every rise in order[at..] { rise.freed() <= 0 }
    prove freed_by(order[at..]) <= 0
    prove freed_by(order) == freed_by(order[..at]) + freed_by(order[at..])
  }
}

proof fn this_order_is_safe(
  steps: [Step],
  changes: [Change],
  restarts: [Change],
  other_cuts: [Change],
  at_first: Int,
  limit: Int,
) {
  spec cuts = changes.filter(change => change.is_cut())
  spec rises = changes.filter(change => not change.is_cut())
  spec order = restarts + other_cuts + rises

  require steps.map(step => step.change) == order and is_permutation(restarts + other_cuts, cuts)
  require every at in 0..steps.size { (steps[at].kind is :restart) == (at < restarts.size) }
  require ends_with_room(changes, at_first, limit)
  require is_smallest_first(other_cuts) and all_fit(other_cuts, limit - at_first + freed_by(cuts))

  claim is_permutation(order, changes)
  claim is_safe(steps, at_first, limit)

  permutation_partition(changes, change => change.is_cut(), change => not change.is_cut())
  prove is_permutation(order, changes)
  prove ends_with_room(order, at_first, limit)
  prove every cut in restarts + other_cuts { cut.is_cut() }
  prove other_cuts.all(cut => cut.freed() > 0) and rises.all(rise => rise.freed() <= 0)
  prove freed_by(restarts + other_cuts) == freed_by(cuts)
  prove every at in restarts.size..steps.size {
    in_pools(at_first, steps[..at]) + steps[at].change.new_total() <= limit
  } by {
    pools_lose_what_is_freed(steps[..at], at_first)
    prove steps[..at].map(step => step.change) == order[..at]
    a_redeploy_fits(restarts, other_cuts, rises, at, at_first, limit)
  }
}
