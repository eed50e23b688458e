import ./by_hand
import ./helpers { Outline, Sketch, services_of, sketched }
import ./plan { Plan }
import ./service { max_count, max_limit }

fn pool_sizes(services: [Service], limit: Limit) -> List<Int>? {
  :shared(shares) = allocate(services, limit) else return none
  shares.map(share => Int(share.per_instance))
}

test "a modest need is met, and the hungry services split the rest" {
  // 6 + 20 + 20 are in use, and 20 are held back.
  expect pool_sizes(services_of([(2, 1, 3), (2, 1, 50), (2, 1, 40)]), 66) == some([3, 10, 10])
}

test "a lone service gets half of the limit, so that it can run double" {
  expect pool_sizes(services_of([(1, 1, 500)]), 101) == some([50])
}

test "room is kept for the service with the most connections, not the most instances" {
  expect pool_sizes(services_of([(1, 30, 30), (5, 1, 50)]), 80) == some([30, 4])
}

test "leftovers go to the service with fewer instances" {
  expect pool_sizes(services_of([(5, 1, 50), (3, 1, 50), (2, 1, 50)]), 63) == some([4, 4, 5])
}

test "services with as many instances as each other rise together or not at all" {
  services = services_of([(1, 20, 20), (2, 1, 50), (2, 1, 40)])
  expect pool_sizes(services, 51) == some([20, 2, 2])
  expect pool_sizes(services, 52) == some([20, 3, 3])
}

test "nobody takes a second step while a large service waits, though 198 are spare" {
  expect pool_sizes(services_of([(100, 1, 5), (1, 1, 50)]), 400) == some([1, 2])
}

// 15 are spare. The first service's step would take 6, and that of the other eight takes 17.
test "a larger service waits for a tie of smaller ones, though its own step costs less" {
  services = services_of([(3, 1, 9)] + List.filled(8, (2, 1, 9)))
  expect pool_sizes(services, 37) == some(List.filled(9, 1))
}

test "the minimums have to fit during a deployment too" {
  services = services_of([(4, 5, 9), (1, 2, 9)])
  expect allocate(services, 22) == :short(20)
  expect allocate(services, 41) == :short(1)
  expect pool_sizes(services, 42) == some([5, 2])
}

test "no services, and the largest numbers" {
  expect allocate([], 1) == :shared([])
  expect pool_sizes(services_of([(1, 1, max_count)]), max_limit) == some([max_count])
  expect pool_sizes(services_of([(max_count, 1, max_count)]), max_limit) == some([50])
  expect allocate(services_of([(max_count, max_count, max_count)]), 2) == :short(199_960_000)
}

test "agrees with handing out the connections a turn at a time" (sketches: List<Sketch>) {
  services = sketched(sketches)
  for limit in 1..300 by 7 {
    expect pool_sizes(services, limit) == by_hand.pool_sizes(services, limit)
  }
}

test "agrees with taking turns on plans of every size" (outline: Outline) {
  Plan { limit, services } = outline.plan()
  expect pool_sizes(services, limit) == by_hand.pool_sizes(services, limit)
}
