// What the page promises, in terms that don't depend on how the shares are worked out. None of this
// is built. The claims in filling.stet say that `allocate` keeps each promise.
import ./service { Service }
import ./share { Share }

// The connections that are open while one service runs double.
pub spec fn open_during(shares: [Share], deploying: Share) -> Int {
  shares.sum(share => share.service.instances * share.per_instance)
    + deploying.service.instances * deploying.per_instance
}

// The same, if everyone were cut to the least that they can run on.
pub spec fn least_during(services: [Service], deploying: Service) -> Int {
  services.sum(service => service.instances * service.minimum)
    + deploying.instances * deploying.minimum
}

// A service that wants more is only outdone by another's minimum, or by one connection that went to
// a service with fewer instances.
pub spec fn has_no_complaint(share: Share, other: Share) -> Bool {
  share.per_instance == share.service.wanted
    or other.per_instance <= share.per_instance
    or other.per_instance == other.service.minimum
    or (other.per_instance == share.per_instance + 1
      and other.service.instances < share.service.instances)
}

// The connections that `share` would have in all if `asking` got one more for each instance, along
// with everyone who wants more and has as good a claim to it.
pub spec fn total_if_raised(share: Share, asking: Share) -> Int {
  has_as_good_a_claim = share.per_instance < asking.per_instance
    or (share.per_instance == asking.per_instance
      and share.service.instances <= asking.service.instances)
  rises = share.per_instance < share.service.wanted and has_as_good_a_claim
  share.service.instances * (if rises { share.per_instance + 1 } else { share.per_instance })
}

// Raising `asking` in that way would take some deployment over the limit.
pub spec fn cannot_rise(shares: [Share], asking: Share, limit: Int) -> Bool {
  any deploying in shares {
    shares.sum(share => total_if_raised(share, asking)) + total_if_raised(deploying, asking) > limit
  }
}
