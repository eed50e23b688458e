// Plans the steps that take the pools from today's sizes to their shares.
import ./change { Change, redeploy_order, restart_order }
import ./filling { allocate }
import ./restarts { choose_restarts }
import ./service { Limit, Service }
import ./share { Share }

pub type Kind = restart | redeploy(peak: Int)

pub data Step { change: Change, kind: Kind, pools_after: Int }

pub fn Step.is_outage(self) -> Bool { @kind == :restart and @change.service.instances == 1 }

// `pools_today` is what today's pools can open in all.
pub type Rollout =
  | unknown(blank: List<Service>)
  | short(pools_today: Int)
  | planned(pools_today: Int, steps: List<Step>)

pub fn roll_out(services: [Service], limit: Limit) -> Rollout {
  blank = services.filter(service => service.today is none)
  if not blank.is_empty() { return :unknown(blank) }

  pools_today = services.filter_map(service => service.instances * try service.today).sum()
  :shared(shares) = allocate(services, limit) else return :short(pools_today)
  :planned(pools_today, steps_for(shares.filter_map(change_to), pools_today, limit))
}

fn change_to(share: Share) -> Change? {
  from = try share.service.today
  if from == share.per_instance { return none }
  Change { service: share.service, from, to: share.per_instance }
}

// A rise always fits once the cuts are made, since the shares leave room for any one deployment.
fn steps_for(changes: [Change], pools_today: Int, limit: Limit) -> List<Step> {
  in_order = changes.sorted_by(redeploy_order)
  cuts = in_order.filter(change => change.is_cut())
  rises = in_order.filter(change => not change.is_cut())
  choice = choose_restarts(cuts, limit - pools_today + cuts.sum(cut => cut.freed()))
  restarts = choice.restarted.sorted_by(restart_order)
  redeploys = choice.redeployed.sorted_by(redeploy_order) + rises
  with_figures(restarts + redeploys, restarts.size, pools_today)
}

// The first `restart_count` changes are restarts.
fn with_figures(changes: [Change], restart_count: Int, pools_today: Int) -> List<Step> {
  var steps = List<Step>(), pools = pools_today
  for at, change in changes {
    kind: Kind = if at < restart_count { :restart } else { :redeploy(pools + change.new_total()) }
    pools -= change.freed()
    steps.push(Step { change, kind, pools_after: pools })
  }

  steps
}
