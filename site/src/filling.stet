// Shares out the connections by raising everyone together, like water in joined vessels.
//
// The water rises in ticks, and `max_count` ticks make one connection per instance. The first tick
// of each level raises the services that have one instance, the second those that have two, and so
// on. That's the tie-breaking rule. It also makes a share depend only on the water's height and the
// service's own numbers, so neither a name nor a place in the list can matter.
import ./service { Count, Limit, Service, max_count }
import ./share { Share, at_minimum, peak }

const max_height = max_count * max_count

type Height = Int where 0 <= it <= max_height

pub type Outcome = short(missing: Int) | shared(List<Share>)

pub fn allocate(services: [Service], limit: Limit) -> Outcome {
  needed = peak(at_minimum(services))
  if needed > limit { return :short(needed - limit) }

  :shared(fill_to(services, highest_fit(services, limit)))
}

fn share_at(service: Service, height: Height) -> Share {
  level = height / max_count
  offer = if service.instances <= height % max_count { level + 1 } else { level }
  Share { service, per_instance: offer.clamp(service.minimum, service.wanted) }
}

fn fill_to(services: [Service], height: Height) -> List<Share> {
  services.map(service => share_at(service, height))
}

fn fits(services: [Service], height: Height, limit: Limit) -> Bool {
  peak(fill_to(services, height)) <= limit
}

// Higher water never takes fewer connections, so a binary search finds the last height that fits.
fn highest_fit(services: [Service], limit: Limit) -> Height {
  var fitting = 0, too_high = max_height + 1
  while too_high - fitting > 1 {
    middle = (fitting + too_high) / 2
    if fits(services, middle, limit) { fitting = middle } else { too_high = middle }
  }

  fitting
}
