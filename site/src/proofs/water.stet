// Lemmas about water.stet, for the claims in filling.stet.
part of water

pub proof fn higher_takes_more(services: [Service], low: Height, high: Height) {
  require services.size <= max_services and low <= high
  claim every service in services {
    share_at(service, low).per_instance <= share_at(service, high).per_instance
  }

  claim peak(fill_to(services, low)) <= peak(fill_to(services, high))

  sum_le(
    services,
    service => share_at(service, low).total(),
    service => share_at(service, high).total(),
  )
}

pub proof fn nothing_higher_fits(services: [Service], height: Height, limit: Limit) {
  require services.size <= max_services
    and fits(services, 0, limit)
    and fits(services, height, limit)
  claim height <= highest_fit(services, limit)

  highest = highest_fit(services, limit)
  if highest < height { higher_takes_more(services, highest + 1, height) }
}

// Raising a hungry service in its turn takes at least as much as the next tick, which doesn't fit.
pub proof fn nobody_can_rise(services: [Service], height: Height, limit: Limit, asking: Share) {
  require services.size <= max_services
  require height == max_height or not fits(services, height + 1, limit)
  require asking == share_at(asking.service, height) and asking.is_hungry()
  claim cannot_rise(fill_to(services, height), asking, limit)

  (now, next) = (fill_to(services, height), fill_to(services, height + 1))

  sum_le(
    services,
    service => share_at(service, height + 1).total(),
    service => total_if_raised(share_at(service, height), asking),
  )
  prove in_use(next) <= now.sum(share => total_if_raised(share, asking))
}

// A share has grown just when its next tick fits the limit.
pub proof fn grows_when_its_tick_fits(services: [Service], share: Share, limit: Limit) {
  require services.size <= max_services and fits(services, 0, limit)
  require services.has(share.service)
  require share.service.minimum <= share.per_instance and share.is_hungry()

  spec size = share_at(share.service, highest_fit(services, limit)).per_instance
  spec needed = peak(fill_to(services, next_tick(share)))
  claim needed >= 1
  claim (size > share.per_instance) == (limit >= needed)
  claim if limit == needed { size == share.per_instance + 1 }

  (height, tick) = (highest_fit(services, limit), next_tick(share))
  if limit >= needed { nothing_higher_fits(services, tick, limit) }
  if tick <= height { higher_takes_more(services, tick, height) }
  if size > share.per_instance + 1 { a_rise_takes_more(services, tick, height, share.service) }
}

proof fn a_rise_takes_more(services: [Service], low: Height, high: Height, rising: Service) {
  require services.size <= max_services and low <= high and services.has(rising)
  require share_at(rising, low).per_instance < share_at(rising, high).per_instance
  claim peak(fill_to(services, low)) < peak(fill_to(services, high))

  at = services.find(rising) else return
  higher_takes_more(services, low, high)
  sum_without(services, at, service => share_at(service, low).total())
  sum_without(services, at, service => share_at(service, high).total())
  sum_le(
    services.without(at),
    service => share_at(service, low).total(),
    service => share_at(service, high).total(),
  )
  prove in_use(fill_to(services, low)) < in_use(fill_to(services, high))
}

proof fn peak_ignores_order(shares: [Share], reordered: [Share]) {
  require shares.size <= max_services and is_permutation(shares, reordered)
  claim peak(shares) == peak(reordered)
}

pub proof fn minimums_ignore_order(services: [Service], reordered: [Service]) {
  require services.size <= max_services and is_permutation(services, reordered)
  claim peak(at_minimum(services)) == peak(at_minimum(reordered))

  peak_ignores_order(at_minimum(services), at_minimum(reordered))
}

pub proof fn filling_ignores_order(services: [Service], reordered: [Service], height: Height) {
  require services.size <= max_services and is_permutation(services, reordered)
  claim is_permutation(fill_to(services, height), fill_to(reordered, height))
  claim peak(fill_to(services, height)) == peak(fill_to(reordered, height))

  peak_ignores_order(fill_to(services, height), fill_to(reordered, height))
}

pub proof fn height_ignores_order(services: [Service], reordered: [Service], limit: Limit) {
  require services.size <= max_services and is_permutation(services, reordered)
  require fits(services, 0, limit) and fits(reordered, 0, limit)
  claim highest_fit(services, limit) == highest_fit(reordered, limit)

  (before, after) = (highest_fit(services, limit), highest_fit(reordered, limit))
  filling_ignores_order(services, reordered, before)
  filling_ignores_order(services, reordered, after)
  nothing_higher_fits(reordered, before, limit)
  nothing_higher_fits(services, after, limit)
}

pub proof fn peak_follows_totals(shares: [Share], others: [Share]) {
  require shares.size <= max_services and others.size == shares.size
  require every i in 0..shares.size { shares[i].total() == others[i].total() }
  claim peak(shares) == peak(others)
}

pub proof fn filling_ignores_today(services: [Service], others: [Service], height: Height) {
  require services.size <= max_services and differ_only_today(services, others)
  claim peak(fill_to(services, height)) == peak(fill_to(others, height))

  peak_follows_totals(fill_to(services, height), fill_to(others, height))
}

pub proof fn height_ignores_today(services: [Service], others: [Service], limit: Limit) {
  require services.size <= max_services and differ_only_today(services, others)
  require fits(services, 0, limit) and fits(others, 0, limit)
  claim highest_fit(services, limit) == highest_fit(others, limit)

  (before, after) = (highest_fit(services, limit), highest_fit(others, limit))
  filling_ignores_today(services, others, before)
  nothing_higher_fits(others, before, limit)
  nothing_higher_fits(services, after, limit)
}
