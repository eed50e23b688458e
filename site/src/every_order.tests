// A slow model of the rollout, from the rules under "The rollout" in README.md. It finds the
// restarts by trying every order and kind of step, and calls none of the page's code. Its `shares`
// are in the services' order.
import ./service { Service }

// A restart has no peak.
pub data ModelStep {
  name: Text,
  instances: Int,
  from: Int,
  to: Int,
  peak: Int? = none,
  after: Int = 0,
}

fn ModelStep.freed(self) -> Int { @instances * (@from - @to) }

fn ModelStep.lower_name(self) -> Text { @name.lower_ascii() }

// This is none while any size is blank.
pub fn pools_today(services: [Service]) -> Int? {
  var total = 0
  for service in services { total += service.instances * try service.today }

  total
}

pub fn rollout(services: [Service], shares: [Int], limit: Int) -> List<ModelStep> {
  var pools = pools_today(services) else return []
  steps = List
    .filled_by(shares.size, at => {
      Service { name, instances, today, .. } = services[at]
      ModelStep { name, instances, from: today else panic("{name} is blank"), to: shares[at] }
    })
    .filter(step => step.from != step.to)

  restarts = safe_restarts(steps, pools, limit).min_by(chosen => {
    (chosen.size, -chosen.sum(step => step.freed()), chosen.map(it => it.lower_name()).sorted())
  }) else panic("no order is safe")

  var order = restarts.sorted_by(step => (-step.freed(), step.lower_name()))
  order += steps
    .filter(step => not restarts.has(step))
    .sorted_by(step => (step.to > step.from, step.instances * step.to, step.lower_name()))
  for edit step in order {
    if not restarts.has(step) { step.peak = pools + step.instances * step.to }
    pools -= step.freed()
    step.after = pools
  }

  order
}

type Fate = waiting | restarted | redeployed

// Gives the restarts of each safe order. Orders that have reached the same point are followed once.
fn safe_restarts(steps: [ModelStep], at_first: Int, limit: Int) -> List<List<ModelStep>> {
  positions = List.filled_by(steps.size, at => Int(at))
  var reached: List<List<Fate>> = [List.filled(steps.size, Fate.waiting)]
  for _ in steps {
    var next = Set<List<Fate>>()
    for fates in reached {
      pools = at_first - positions.filter(at => fates[at] != :waiting).sum(at => steps[at].freed())
      for at, step in steps {
        if fates[at] != :waiting { continue }
        if step.to < step.from { _ = next.add(with_fate(fates, at, :restarted)) }
        if pools + step.instances * step.to <= limit {
          _ = next.add(with_fate(fates, at, :redeployed))
        }
      }
    }

    reached = next.keys()
  }

  reached.map(fates => positions.filter(at => fates[at] == :restarted).map(at => steps[at]))
}

fn with_fate(fates: [Fate], changed: Int, fate: Fate) -> List<Fate> {
  List.filled_by(fates.size, at => if at == changed { fate } else { fates[at] })
}
