import ./by_hand
import ./every_order { ModelStep }
import ./helpers { Amount, Outline, amount_of, least_limit, running, services_of }
import ./plan { Plan, sample }

fn planned_steps(services: [Service], limit: Limit) -> List<ModelStep> {
  :planned(_, steps) = roll_out(services, limit) else panic("there's no rollout")
  steps.map(step => {
    Resize { service, from, to, .. } = step.resize
    peak = if step.kind is :redeploy(most) { some(most) } else { none }
    ModelStep {
      name: service.name,
      instances: service.instances,
      from,
      to,
      peak,
      after: step.pools_after,
    }
  })
}

fn in_brief(services: [Service], limit: Limit) -> List<Text> {
  planned_steps(services, limit).map(step => match step.peak {
    some(peak) => "redeploy {step.name} {peak} {step.after}"
    none => "restart {step.name} {step.after}"
  })
}

expect in_brief(sample().services, 400) == [
  "restart Storefront 306",
  "redeploy Reports 320 298",
  "redeploy Checkout 386 266",
  "redeploy Search 299 275",
]

expect roll_out(sample().services, 111) == :short(426)
expect roll_out([], 1) == :planned(0, [])

test "a blank leaves no total and no steps, even during a shortfall" {
  var plan = sample()
  plan.adjust(2, :today(none))
  expect roll_out(plan.services, each(400, 111)) == :unknown([plan.services[2]])
}

test "a peak may reach the limit, and the cut that frees the most isn't always the one to restart" {
  services = running([("Api", 10, 10, 11), ("Jobs", 10, 1, 10)])
  expect in_brief(services, 220) == ["redeploy Jobs 220 120", "redeploy Api 220 110"]
  expect in_brief(services, 219) == ["restart Api 200", "redeploy Jobs 210 110"]
}

test "of two restarts that would do, it's the one that frees more, and then the first by name" {
  var services = running([("Beta", 2, 5, 8), ("alpha", 2, 5, 8), ("New", 1, 4, 0)])
  var reordered = copy services
  reordered.swap(0, each(0..3))
  reordered.swap(1, each(1..3))
  expect in_brief(reordered, 36)
    == ["restart alpha 26", "redeploy Beta 36 20", "redeploy New 24 24"]

  services[1].today = 7
  expect in_brief(services, 36) == ["restart Beta 24", "redeploy alpha 34 20", "redeploy New 24 24"]
}

test "ties go from A to Z, and an accented letter goes with its plain one" {
  services = running(["Zebra", "Éclair", "feed", "Data"].map(name => (name, 1, 1, 0)))
  expect planned_steps(services, 5).map(step => step.name) == ["Data", "Éclair", "feed", "Zebra"]
}

test "a lone cut is a restart until there's room to redeploy it" {
  services = running([("Cron", 1, 10, 11)])
  expect in_brief(services, 20) == ["restart Cron 10"]
  expect in_brief(services, 21) == ["redeploy Cron 21 10"]
}

// Small numbers and few spare connections make ties and restarts common.
type Few = Int where 1 <= it <= 3
type Excess = Int where -1 <= it <= 4
type Spare = Int where 0 <= it <= 12

data Pool { initial: Few, instances: Few, share: Few, excess: Excess }
type Pools = List<Pool> where it.size <= 7

fn services_for(pools: [Pool]) -> List<Service> {
  List.filled_by(pools.size, id => {
    Pool { initial, instances, share, excess } = pools[id]
    name = "{["a", "B", "c"][initial - 1]}{id}"
    Service { id, name, instances, minimum: share, wanted: share, today: share + excess }
  })
}

test "the steps are those that trying every order finds" (pools: Pools, spare: Spare) {
  services = services_for(pools)
  limit = max(least_limit(services) + spare, 1)
  expected = every_order.rollout(services, by_hand.minimums(services), limit)
  expect planned_steps(services, limit) == expected
    and planned_steps(services.reversed(), limit) == expected
}

type Todays = List<Amount> where it.size <= 6

// The model is too slow for many resizes, so the other services already run their shares.
test "so are they on plans with numbers of every size" (outline: Outline, todays: Todays) {
  Plan { limit, services } = outline.plan()
  shares = by_hand.pool_sizes(services, limit) else panic("an outline's minimums fit")
  known = List.filled_by(services.size, at => {
    Service {
      ..services[at],
      today: if at < todays.size { amount_of(todays[at]) } else { shares[at] },
    }
  })

  expect planned_steps(known, limit) == every_order.rollout(known, shares, limit)
}

test "taking the first step leaves the rest as they were" (pools: List<Pool>, spare: Spare) {
  var services = services_for(pools)
  limit = max(least_limit(services) + spare, 1)
  at_first = planned_steps(services, limit)
  for at, step in at_first {
    for edit service in services {
      if service.name == step.name { service.today = step.to }
    }

    expect planned_steps(services, limit) == at_first[at + 1..]
  }
}

// Each cut frees 1 and needs 1, so the first redeploy fits after 501 restarts.
test "a thousand cuts are planned without trying every order" {
  services = services_of(List.filled(1_000, (1, 1, 1))).map(it => Service { ..it, today: 2 })
  expect planned_steps(services, 1_500).count(step => step.peak is none) == 501
}
