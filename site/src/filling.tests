import ./helpers { Sketch, services_of, sketched }
import ./service { max_count, max_limit }

fn pool_sizes(services: [Service], limit: Limit) -> List<Int>? {
  :shared(shares) = allocate(services, limit) else return none
  shares.map(share => Int(share.per_instance))
}

test "a modest need is met, and the hungry services split the rest" {
  // 6 + 20 + 20 are in use, and 20 are held back.
  expect pool_sizes(services_of([(2, 1, 3), (2, 1, 50), (2, 1, 40)]), 66) == some([3, 10, 10])
}

test "a lone service gets half of the limit, so that it can run double" {
  expect pool_sizes(services_of([(1, 1, 500)]), 101) == some([50])
}

test "room is kept for the service with the most connections, not the most instances" {
  expect pool_sizes(services_of([(1, 30, 30), (5, 1, 50)]), 80) == some([30, 4])
}

test "leftovers go to the service with fewer instances" {
  expect pool_sizes(services_of([(5, 1, 50), (3, 1, 50), (2, 1, 50)]), 63) == some([4, 4, 5])
}

test "services with as many instances as each other rise together or not at all" {
  services = services_of([(1, 20, 20), (2, 1, 50), (2, 1, 40)])
  expect pool_sizes(services, 51) == some([20, 2, 2])
  expect pool_sizes(services, 52) == some([20, 3, 3])
}

test "the minimums have to fit during a deployment too" {
  services = services_of([(4, 5, 9), (1, 2, 9)])
  expect allocate(services, 22) == :short(20)
  expect allocate(services, 41) == :short(1)
  expect pool_sizes(services, 42) == some([5, 2])
}

test "no services, and the largest numbers" {
  expect allocate([], 1) == :shared([])
  expect pool_sizes(services_of([(1, 1, max_count)]), max_limit) == some([max_count])
  expect pool_sizes(services_of([(max_count, 1, max_count)]), max_limit) == some([50])
  expect allocate(services_of([(max_count, max_count, max_count)]), 2) == :short(199_960_000)
}

fn survives_each_deployment(services: [Service], sizes: [Int], limit: Int) -> Bool {
  totals = List.filled_by(sizes.size, i => sizes[i] * services[i].instances)
  totals.all(doubled => totals.sum() + doubled <= limit)
}

// Follows the rule as the page words it, a turn at a time.
fn by_hand(services: [Service], limit: Int) -> List<Int>? {
  var sizes = services.map(service => Int(service.minimum))
  if not survives_each_deployment(services, sizes, limit) { return none }

  loop {
    hungry = List.filled_by(sizes.size, i => i).filter(i => sizes[i] < services[i].wanted)
    turn = hungry.map(i => (sizes[i], services[i].instances)).min() else return sizes
    var raised = copy sizes
    for i in hungry {
      if (sizes[i], services[i].instances) == turn { raised[i] += 1 }
    }

    if not survives_each_deployment(services, raised, limit) { return sizes }
    sizes = raised
  }
}

test "agrees with handing out the connections a turn at a time" (sketches: List<Sketch>) {
  services = sketched(sketches)
  for limit in 1..300 by 7 {
    expect pool_sizes(services, limit) == by_hand(services, limit)
  }
}
