// Shares out the connections by raising everyone together, like water in joined vessels.
//
// The water rises in ticks, and `max_count` ticks make one connection per instance. The first tick
// of each level raises the services that have one instance, the second those that have two, and so
// on. That's the tie-breaking rule. It also makes a share depend only on the water's height and the
// service's own numbers, so neither a name nor a place in the list can matter.
import ./promises { cannot_rise, differ_only_today, total_if_raised }
import ./service { Limit, Service, max_count, max_services }
import ./share { Share, at_minimum, in_use, peak }

const max_height = max_count * max_count

pub type Height = Int where 0 <= it <= max_height

fn share_at(service: Service, height: Height) -> Share {
  level = height / max_count
  offer = if service.instances <= height % max_count { level + 1 } else { level }
  Share { service, per_instance: offer.clamp(service.minimum, service.wanted) }
}

pub fn fill_to(services: [Service], height: Height) -> List<Share> {
  services.map(service => share_at(service, height))
}

fn fits(services: [Service], height: Height, limit: Limit) -> Bool {
  peak(fill_to(services, height)) <= limit
}

// Higher water never takes fewer connections, so a binary search finds the last height that fits.
pub fn highest_fit(services: [Service], limit: Limit) -> Height {
  proved require services.size <= max_services and fits(services, 0, limit)
  claim fits(services, result, limit)
  claim result == max_height or not fits(services, result + 1, limit)

  var fitting = 0, too_high = max_height + 1
  while too_high - fitting > 1 {
    middle = (fitting + too_high) / 2
    if fits(services, middle, limit) { fitting = middle } else { too_high = middle }
  }

  fitting
}

// The tick that takes a hungry share up by one.
fn next_tick(share: Share) -> Height {
  require share.is_hungry()

  share.per_instance * max_count + share.service.instances
}

// The lowest limit at which a hungry share would get one more connection for each instance. It's
// none if that's more than the page accepts.
pub fn limit_for_one_more(services: [Service], share: Share) -> Limit? {
  require services.size <= max_services and share.is_hungry()
  claim never panics

  Limit.of(peak(fill_to(services, next_tick(share))))
}

// The rest of this file is lemmas, for the claims in filling.stet.

pub proof fn higher_takes_more(services: [Service], low: Height, high: Height) {
  require services.size <= max_services and low <= high
  claim every service in services {
    share_at(service, low).per_instance <= share_at(service, high).per_instance
  }

  claim peak(fill_to(services, low)) <= peak(fill_to(services, high))

  sum_le(
    services,
    service => share_at(service, low).total(),
    service => share_at(service, high).total(),
  )
}

pub proof fn nothing_higher_fits(services: [Service], height: Height, limit: Limit) {
  require services.size <= max_services
    and fits(services, 0, limit)
    and fits(services, height, limit)
  claim height <= highest_fit(services, limit)

  highest = highest_fit(services, limit)
  if highest < height { higher_takes_more(services, highest + 1, height) }
}

// Raising a hungry service in its turn takes at least as much as the next tick, which doesn't fit.
pub proof fn nobody_can_rise(services: [Service], height: Height, limit: Limit, asking: Share) {
  require services.size <= max_services
  require height == max_height or not fits(services, height + 1, limit)
  require asking == share_at(asking.service, height) and asking.is_hungry()
  claim cannot_rise(fill_to(services, height), asking, limit)

  (now, next) = (fill_to(services, height), fill_to(services, height + 1))

  sum_le(
    services,
    service => share_at(service, height + 1).total(),
    service => total_if_raised(share_at(service, height), asking),
  )
  prove in_use(next) <= now.sum(share => total_if_raised(share, asking))
}

// A share has grown just when its next tick fits the limit.
pub proof fn grows_when_its_tick_fits(services: [Service], share: Share, limit: Limit) {
  require services.size <= max_services and fits(services, 0, limit)
  require services.has(share.service)
  require share.service.minimum <= share.per_instance and share.is_hungry()

  spec size = share_at(share.service, highest_fit(services, limit)).per_instance
  spec needed = peak(fill_to(services, next_tick(share)))
  claim needed >= 1
  claim (size > share.per_instance) == (limit >= needed)
  claim if limit == needed { size == share.per_instance + 1 }

  (height, tick) = (highest_fit(services, limit), next_tick(share))
  if limit >= needed { nothing_higher_fits(services, tick, limit) }
  if tick <= height { higher_takes_more(services, tick, height) }
  if size > share.per_instance + 1 { a_rise_takes_more(services, tick, height, share.service) }
}

proof fn a_rise_takes_more(services: [Service], low: Height, high: Height, rising: Service) {
  require services.size <= max_services and low <= high and services.has(rising)
  require share_at(rising, low).per_instance < share_at(rising, high).per_instance
  claim peak(fill_to(services, low)) < peak(fill_to(services, high))

  at = services.find(rising) else return
  higher_takes_more(services, low, high)
  sum_without(services, at, service => share_at(service, low).total())
  sum_without(services, at, service => share_at(service, high).total())
  sum_le(
    services.without(at),
    service => share_at(service, low).total(),
    service => share_at(service, high).total(),
  )
  prove in_use(fill_to(services, low)) < in_use(fill_to(services, high))
}

proof fn peak_ignores_order(shares: [Share], reordered: [Share]) {
  require shares.size <= max_services and is_permutation(shares, reordered)
  claim peak(shares) == peak(reordered)
}

pub proof fn minimums_ignore_order(services: [Service], reordered: [Service]) {
  require services.size <= max_services and is_permutation(services, reordered)
  claim peak(at_minimum(services)) == peak(at_minimum(reordered))

  peak_ignores_order(at_minimum(services), at_minimum(reordered))
}

pub proof fn filling_ignores_order(services: [Service], reordered: [Service], height: Height) {
  require services.size <= max_services and is_permutation(services, reordered)
  claim is_permutation(fill_to(services, height), fill_to(reordered, height))
  claim peak(fill_to(services, height)) == peak(fill_to(reordered, height))

  peak_ignores_order(fill_to(services, height), fill_to(reordered, height))
}

pub proof fn height_ignores_order(services: [Service], reordered: [Service], limit: Limit) {
  require services.size <= max_services and is_permutation(services, reordered)
  require fits(services, 0, limit) and fits(reordered, 0, limit)
  claim highest_fit(services, limit) == highest_fit(reordered, limit)

  (before, after) = (highest_fit(services, limit), highest_fit(reordered, limit))
  filling_ignores_order(services, reordered, before)
  filling_ignores_order(services, reordered, after)
  nothing_higher_fits(reordered, before, limit)
  nothing_higher_fits(services, after, limit)
}

pub proof fn peak_follows_totals(shares: [Share], others: [Share]) {
  require shares.size <= max_services and others.size == shares.size
  require every i in 0..shares.size { shares[i].total() == others[i].total() }
  claim peak(shares) == peak(others)
}

pub proof fn filling_ignores_today(services: [Service], others: [Service], height: Height) {
  require services.size <= max_services and differ_only_today(services, others)
  claim peak(fill_to(services, height)) == peak(fill_to(others, height))

  peak_follows_totals(fill_to(services, height), fill_to(others, height))
}

pub proof fn height_ignores_today(services: [Service], others: [Service], limit: Limit) {
  require services.size <= max_services and differ_only_today(services, others)
  require fits(services, 0, limit) and fits(others, 0, limit)
  claim highest_fit(services, limit) == highest_fit(others, limit)

  (before, after) = (highest_fit(services, limit), highest_fit(others, limit))
  filling_ignores_today(services, others, before)
  nothing_higher_fits(others, before, limit)
  nothing_higher_fits(services, after, limit)
}
