import ./filling { allocate }
import ./helpers { Sketch, sketched }
import ./service { Limit, Service }
import ./water { limit_for_one_more }

fn size_at(services: [Service], limit: Limit, index: Int) -> Int? {
  :shared(shares) = allocate(services, limit) else return none
  Int(shares[index].per_instance)
}

// Checks the facts that the sentence for this share's cap states.
fn is_truthful(allocation: Allocation, share: Share) -> Bool {
  (size, service) = (share.per_instance, share.service)
  match allocation.cap(share) {
    :met => size == service.wanted
    :at_minimum(turn) => size == service.minimum and size > turn.level
    :ahead(turn) => size == turn.level + 1
      and turn.takers.all(taker => taker.service.instances > service.instances)
    :next_in_line(turn) => size == turn.level and turn.cost() > allocation.spare
    :waiting(turn) => turn.cost() > allocation.spare
      and turn.takers.all(taker => taker.service.instances < service.instances)
  }
}

test "the reason given for each share is true" (sketches: List<Sketch>, room: u8) {
  limit = Int(room) + 1
  :shared(shares) = allocate(sketched(sketches), limit) else return
  allocation = Allocation(shares, limit)
  for share in shares { expect is_truthful(allocation, share) }
}

test "a share rises at just the limit that's promised" (sketches: List<Sketch>, room: u8) {
  services = sketched(sketches)
  :shared(shares) = allocate(services, Int(room) + 1) else return
  for index, share in shares {
    if not share.is_hungry() { continue }
    promised = limit_for_one_more(services, share) else panic("a small plan has room to grow")
    expect size_at(services, promised - 1, index) == some(Int(share.per_instance))
    expect size_at(services, promised, index) == some(share.per_instance + 1)
  }
}
