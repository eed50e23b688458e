// Plans the steps that take the pools from today's sizes to their shares.
import ./filling { allocate }
import ./names { as_read, has_distinct_names, sort_key }
import ./promises {
  resizes_needed, growth, has_true_figures, in_pools, is_safe, open_today, reaches, restart_count,
}
import ./resize { Resize, max_pool, redeploy_order, restart_order }
import ./restarts { all_fit, choose_restarts, freed_by, freed_from, is_an_option }
import ./service { Limit, Service, max_services }
import ./share { Share }

part proofs/rollout

pub type Kind = restart | redeploy(peak: Int)

pub data Step { resize: Resize, kind: Kind, pools_after: Int }

pub fn Step.is_outage(self) -> Bool { @kind == :restart and @resize.service.instances == 1 }

// `pools_today` is what today's pools can open in all.
pub type Rollout =
  | unknown(blank: List<Service>)
  | short(pools_today: Int)
  | planned(pools_today: Int, steps: List<Step>)

pub fn roll_out(services: [Service], limit: Limit) -> Rollout {
  require services.size <= max_services
  claim never panics
  claim terminates

  // There are steps just when no size is blank and the minimums fit, and today's total is exact.
  claim match result {
    :unknown(blank) => not blank.is_empty() and blank == services.filter(it => it.today is none)
    :short(total) => services.all(it => it.today is not none)
      and total == open_today(services)
      and allocate(services, limit) is :short(_)
    :planned(total, _) => services.all(it => it.today is not none) and total == open_today(services)
  }

  // Everyone ends at their share, the database never runs out on the way, and each figure is exact.
  claim if result is :planned(total, steps) {
    allocate(services, limit) is :shared(shares)
      and reaches(shares, steps)
      and is_safe(steps, total, limit)
      and has_true_figures(steps, total)
  }

  // No safe order has fewer restarts.
  claim if has_distinct_names(services)
      and result is :planned(total, steps)
      and allocate(services, limit) is :shared(shares) {
    every other: [Step] {
      if reaches(shares, other) and is_safe(other, total, limit) {
        restart_count(steps) <= restart_count(other)
      }
    }
  }

  blank = services.filter(service => service.today is none)
  if not blank.is_empty() { return :unknown(blank) }

  pools_today = services.filter_map(service => service.instances * try service.today).sum()
  prove pools_today == open_today(services)
  :shared(shares) = allocate(services, limit) else return :short(pools_today)
  resizes = resizes_to(shares)
  proof shares_leave_slack(services, shares, limit)
  prove if has_distinct_names(services) { resizes.all_distinct(resize => resize.name_key) } by {
    names_stay_distinct(shares)
  }

  :planned(pools_today, steps_for(resizes, pools_today, limit))
}

pub proof fn order_changes_no_step(services: [Service], reordered: [Service], limit: Limit) {
  require services.size <= max_services and is_permutation(services, reordered)
  require has_distinct_names(services)
  require roll_out(services, limit) returns _ and roll_out(reordered, limit) returns _
  claim match (roll_out(services, limit), roll_out(reordered, limit)) {
    (:unknown(before), :unknown(after)) => is_permutation(before, after)
    (before, after) => before == after
  }

  filling.order_changes_nothing(services, reordered, limit)
  permutation_filter(services, reordered, service => service.today is none)
  prove open_today(services) == open_today(reordered)
  if roll_out(services, limit) is :planned(_, _)
      and roll_out(reordered, limit) is :planned(_, _)
      and allocate(services, limit) is :shared(before)
      and allocate(reordered, limit) is :shared(after) {
    names_stay_distinct(before)
    resizes_ignore_order(before, after)
    sorting_ignores_order(resizes_to(before), resizes_to(after))
  }
}

// These are sorted, so nothing after this can depend on the order of the services.
fn resizes_to(shares: [Share]) -> List<Resize> {
  proved require every share in shares { share.service.today is not none }
  claim is_permutation(result, resizes_needed(shares)) and is_in_redeploy_order(result)
  claim every share in shares { sort_key(share.service.name) returns _ }

  resizes = shares.map(share => {
    Share { service, per_instance } = share
    from = service.today else panic("a blank has no rollout")
    Resize { service, from, to: per_instance, name_key: sort_key(service.name) }
  })

  resizes.filter(resize => resize.from != resize.to).sorted_by(redeploy_order)
}

// A rise always fits once the cuts are made, since the shares leave enough for any one deployment.
fn steps_for(resizes: [Resize], pools_today: Int, limit: Limit) -> List<Step> {
  proved require resizes.size <= max_services and is_smallest_first(resizes)
  proved require ends_with_slack(resizes, pools_today, limit)
    and 0 <= pools_today <= max_services * max_pool
  claim never panics
  claim is_permutation(result.map(step => step.resize), resizes)
  claim is_safe(result, pools_today, limit) and has_true_figures(result, pools_today)
  claim if resizes.all_distinct(resize => resize.name_key) {
    needs_restarts(resizes, pools_today, limit, restart_count(result))
  }

  cuts = resizes.filter(resize => resize.is_cut())
  rises = resizes.filter(resize => not resize.is_cut())
  slack = limit - pools_today + cuts.sum(cut => cut.freed())
  choice = choose_restarts(cuts, slack)
  restarts = choice.restarted.sorted_by(restart_order)
  other_cuts = choice.redeployed.sorted_by(redeploy_order)
  proof this_order_is_best(resizes, restarts, other_cuts, pools_today, limit)
  with_figures(restarts + other_cuts + rises, restarts.size, pools_today)
}

// The first `restarts` resizes are restarts.
fn with_figures(resizes: [Resize], restarts: Int, pools_today: Int) -> List<Step> {
  proved require resizes.size <= max_services and 0 <= pools_today <= max_services * max_pool
  claim never panics
  claim result.map(step => step.resize) == resizes
  claim every at in 0..result.size { (result[at].kind is :restart) == (at < restarts) }
  claim has_true_figures(result, pools_today)

  var steps = List<Step>(), pools = pools_today
  for at, resize in resizes {
    invariant pools == in_pools(pools_today, steps) and has_true_figures(steps, pools_today)

    kind: Kind = if at < restarts { :restart } else { :redeploy(pools + resize.new_total()) }
    pools -= resize.freed()
    steps.push(Step { resize, kind, pools_after: pools })
  }

  steps
}
