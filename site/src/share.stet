// What a service is given, and how many connections a list of such shares takes.
import ./service { Count, Service, max_services }

// There's one whole number for a service, so its instances can't differ, or get a fraction.
pub data Share { service: Service, per_instance: Count }

pub fn Share.total(self) -> Int { @service.instances * @per_instance }

pub fn Share.is_hungry(self) -> Bool { @per_instance < @service.wanted }

// The connections that are open while nobody is deploying.
pub fn in_use(shares: [Share]) -> Int {
  require shares.size <= max_services
  claim never panics

  shares.sum(share => share.total())
}

// A service runs double while it deploys, so the largest one decides how much to hold back.
pub fn reserve(shares: [Share]) -> Int {
  claim every share in shares { share.total() <= result }
  claim if shares.is_empty() {
    result == 0
  } else {
    any share in shares { share.total() == result }
  }

  var largest = 0
  for share in shares { largest = max(largest, share.total()) }

  largest
}

// The connections that are open during the costliest deployment.
pub fn peak(shares: [Share]) -> Int {
  require shares.size <= max_services
  claim never panics

  in_use(shares) + reserve(shares)
}

pub fn at_minimum(services: [Service]) -> List<Share> {
  services.map(service => Share { service, per_instance: service.minimum })
}

pub fn at_wanted(services: [Service]) -> List<Share> {
  services.map(service => Share { service, per_instance: service.wanted })
}

// The shares whose deployment takes the whole reserve. There are several if they tie.
pub fn costliest(shares: [Share]) -> List<Share> {
  largest = reserve(shares)
  shares.filter(share => share.total() == largest)
}
