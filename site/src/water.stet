// Shares out the connections by raising everyone together, like water in joined vessels.
//
// The water rises in ticks, and `max_count` ticks make one connection per instance. The first tick
// of each level raises the services that have one instance, the second those that have two, and so
// on. That's the tie-breaking rule. It also makes a share depend only on the water's height and the
// service's own numbers, so neither a name nor a place in the list can matter.
import ./promises { cannot_rise, differ_only_today, total_if_raised }
import ./service { Limit, Service, max_count, max_services }
import ./share { Share, at_minimum, in_use, peak }

part proofs/water

const max_height = max_count * max_count

pub type Height = Int where 0 <= it <= max_height

fn share_at(service: Service, height: Height) -> Share {
  level = height / max_count
  offer = if service.instances <= height % max_count { level + 1 } else { level }
  Share { service, per_instance: offer.clamp(service.minimum, service.wanted) }
}

pub fn fill_to(services: [Service], height: Height) -> List<Share> {
  services.map(service => share_at(service, height))
}

fn fits(services: [Service], height: Height, limit: Limit) -> Bool {
  peak(fill_to(services, height)) <= limit
}

// Higher water never takes fewer connections, so a binary search finds the last height that fits.
pub fn highest_fit(services: [Service], limit: Limit) -> Height {
  proved require services.size <= max_services and fits(services, 0, limit)
  claim fits(services, result, limit)
  claim result == max_height or not fits(services, result + 1, limit)

  var fitting = 0, too_high = max_height + 1
  while too_high - fitting > 1 {
    middle = (fitting + too_high) / 2
    if fits(services, middle, limit) { fitting = middle } else { too_high = middle }
  }

  fitting
}

// The tick that takes a hungry share up by one.
fn next_tick(share: Share) -> Height {
  require share.is_hungry()

  share.per_instance * max_count + share.service.instances
}

// The lowest limit at which a hungry share would get one more connection for each instance. It's
// none if that's more than the page accepts.
pub fn limit_for_one_more(services: [Service], share: Share) -> Limit? {
  require services.size <= max_services and share.is_hungry()
  claim never panics

  Limit.of(peak(fill_to(services, next_tick(share))))
}
