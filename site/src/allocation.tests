import ./by_hand
import ./filling { allocate }
import ./helpers { Outline, Sketch, running, sketched }
import ./plan { Plan, sample }
import ./service { Limit, Service }
import ./water { limit_for_one_more }

fn size_at(services: [Service], limit: Limit, index: Int) -> Int? {
  :shared(shares) = allocate(services, limit) else return none
  Int(shares[index].per_instance)
}

// Checks the facts that the sentence for this share's cap states.
fn is_truthful(allocation: Allocation, share: Share) -> Bool {
  (size, service) = (share.per_instance, share.service)
  match allocation.cap(share) {
    :met => size == service.wanted
    :at_minimum(turn) => size == service.minimum and size > turn.level
    :ahead(turn) => size == turn.level + 1
      and turn.takers.all(taker => taker.service.instances > service.instances)
    :next_in_line(turn) => size == turn.level and turn.cost() > allocation.spare
    :waiting(turn) => turn.cost() > allocation.spare
      and turn.takers.all(taker => taker.service.instances < service.instances)
  }
}

test "the reason given for each share is true" (sketches: List<Sketch>, above_one: u8) {
  limit = Int(above_one) + 1
  :shared(shares) = allocate(sketched(sketches), limit) else return
  allocation = Allocation(shares, limit)
  for share in shares { expect is_truthful(allocation, share) }
}

test "a share rises at just the limit that's promised" (sketches: List<Sketch>, above_one: u8) {
  services = sketched(sketches)
  :shared(shares) = allocate(services, Int(above_one) + 1) else return
  for index, share in shares {
    if not share.is_hungry() { continue }
    promised = limit_for_one_more(services, share) else panic("a small plan can always grow")
    expect size_at(services, promised - 1, index) == some(Int(share.per_instance))
    expect size_at(services, promised, index) == some(share.per_instance + 1)
  }
}

fn rooms(services: [Service], limit: Limit) -> List<Int> {
  :shared(shares) = allocate(services, limit) else panic("the minimums don't fit")
  allocation = Allocation(shares, limit)
  shares.map(share => allocation.room(share))
}

test "in the sample only Mailer has room, and it may use the last spare connection" {
  (limit, room) = each((400, 1), (399, 0), (655, 3))
  expect rooms(sample().services, limit) == [0, 0, 0, room, 0]
}

fn web_jobs_and_cron() -> List<Service> {
  running([("Web", 2, 50, 50), ("Jobs", 3, 4, 4), ("Cron", 1, 10, 10)])
}

test "each service is considered alone, and only whole instances count" {
  expect rooms(web_jobs_and_cron(), 262) == [0, 10, 4]
  expect rooms(web_jobs_and_cron(), 261) == [0, 9, 3]
}

// At 272 there are 50 spare, but a third Web would make 172 in pools, and 322 while it deploys.
test "the costliest service has room only for what it could still deploy" {
  (limit, room) = each((272, 0), (321, 0), (322, 1))
  expect rooms(web_jobs_and_cron(), limit)[0] == room
}

// The 100 spare would run 25 more Jobs. With 23, it has 104, and its deploy peaks at 318 of 322.
test "so has one that would become the costliest" {
  expect rooms(web_jobs_and_cron(), 322) == [1, 23, 9]
}

test "the room stops at 9,999 instances" {
  (instances, room) = each((9_990, 9), (9_999, 0))
  expect rooms(running([("Big", 2, 9_000, 0), ("Edge", instances, 1, 0)]), 46_100) == [0, room]
}

test "the room is what adding one instance at a time finds" (outline: Outline) {
  Plan { limit, services } = outline.plan()
  sizes = by_hand.pool_sizes(services, limit) else return
  expect rooms(services, limit)
    == List.filled_by(sizes.size, at => by_hand.room(services, sizes, limit, at))
}
