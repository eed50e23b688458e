// Works out why the shares came out as they did, so that each can be defended, and how far each
// service could scale.
import ./filling { allocate }
import ./promises {
  cannot_rise, fits_grown, has_no_complaint, is_next_in_line, is_next_turn, is_true_of,
  leaves_spare, raise_needs, total_if_raised,
}
import ./service { Limit, Service, max_count, max_limit, max_services }
import ./share { Share, in_use, peak, reserve }

part proofs/allocation

// The raise that would have come next, and didn't fit. `running` is what the larger pools would
// use, and `held_back` is how much the reserve would have to grow.
pub data Turn { level: Int, takers: List<Share>, running: Int, held_back: Int }

// `next` is none if everyone has all that they would like.
pub data Allocation { shares: List<Share>, limit: Limit, spare: Int, next: Turn? }

// What stopped a share from being larger.
pub type Cap = met | at_minimum(Turn) | ahead(Turn) | next_in_line(Turn) | waiting(Turn)

pub fn Turn.cost(self) -> Int { @running + @held_back }

pub fn Allocation.new(shares: [Share], limit: Limit) -> Allocation {
  require shares.size <= max_services
  claim never panics

  Allocation { shares, limit, spare: limit - peak(shares), next: next_turn(shares) }
}

// The smallest share goes first, and then the one with the fewest instances.
fn place_in_line(share: Share) -> (Int, Int) { (share.per_instance, share.service.instances) }

fn is_at(share: Share, place: (Int, Int)) -> Bool {
  share.is_hungry() and place_in_line(share) == place
}

fn raised_if_at(share: Share, place: (Int, Int)) -> Share {
  if is_at(share, place) { Share { ..share, per_instance: share.per_instance + 1 } } else { share }
}

fn next_turn(shares: [Share]) -> Turn? {
  require shares.size <= max_services
  claim never panics
  claim (result is none) == (every share in shares { share.per_instance >= share.service.wanted })
  claim if result is some(turn) { is_next_turn(shares, turn) }
  claim if result is some(turn) {
    every taker in turn.takers {
      raise_needs(shares, taker, peak(shares) + turn.running + turn.held_back)
    }
  }

  front = try shares.filter(share => share.is_hungry()).map(place_in_line).min()
  takers = shares.filter(share => is_at(share, front))
  raised = shares.map(share => raised_if_at(share, front))

  prove every share in shares { not share.is_hungry() or not place_in_line(share) < front }
  proof front_is_next(shares, front)
  proof raising_adds_instances(shares, front)
  prove every taker in takers { raise_needs(shares, taker, peak(raised)) } by {
    raising_is_exact(shares, front, taker)
  }

  Turn {
    level: front.0,
    takers,
    running: in_use(raised) - in_use(shares),
    held_back: reserve(raised) - reserve(shares),
  }
}

// The number of connections per instance that every hungry service has reached.
pub fn Allocation.waterline(self) -> Int? { @next?.level }

pub fn Allocation.cap(self, share: Share) -> Cap {
  turn = @next else return :met
  if not share.is_hungry() { return :met }
  if turn.takers.has(share) { return :next_in_line(turn) }
  if share.per_instance == turn.level { return :waiting(turn) }
  if share.per_instance == share.service.minimum { :at_minimum(turn) } else { :ahead(turn) }
}

// How many more instances this service could run at its share, if no other grew.
pub fn Allocation.room(self, share: Share) -> Int {
  require 0 <= @spare <= max_limit
  claim never panics

  out_of_spare = @spare / share.per_instance

  // Once it outgrows what's held back, each instance takes its share again for a deploy.
  unused_in_its_deploy = @spare + reserve(@shares) - share.total()
  still_deployable = unused_in_its_deploy / (2 * share.per_instance)

  min(min(out_of_spare, still_deployable), max_count - share.service.instances)
}

// Every fact that a share's sentence is built from is true, and every figure is exact.
pub proof fn every_reason_is_true(services: [Service], limit: Limit, shares: List<Share>) {
  require services.size <= max_services and allocate(services, limit) == :shared(shares)

  spec allocation = Allocation(shares, limit)

  claim allocation.shares == shares and allocation.limit == limit
  claim allocation.spare >= 0 and leaves_spare(shares, limit, allocation.spare)
  claim every share in shares { is_true_of(allocation.cap(share), share, allocation) }

  // A turn costs just what it would add to the costliest deployment.
  claim if allocation.next is some(turn) {
    is_next_turn(shares, turn)
      and turn.cost() == turn.running + turn.held_back
      and every taker in turn.takers {
        raise_needs(shares, taker, limit - allocation.spare + turn.cost())
      }
  }

  // There's a waterline unless everyone is full, and only a minimum is more than one above it.
  claim allocation.waterline() == allocation.next?.level
  claim (allocation.next is none)
    == (every share in shares { share.per_instance == share.service.wanted })
  claim if allocation.waterline() is some(level) {
    every share in shares {
      share.per_instance <= level + 1 or share.per_instance == share.service.minimum
    }
  }

  if allocation.next is some(turn) {
    first = turn.takers[0]
    prove shares.has(first) and cannot_rise(shares, first, limit)
    prove turn.running + turn.held_back > allocation.spare >= 0
    prove every share in shares { is_true_of(allocation.cap(share), share, allocation) } by {
      cap_is_true(allocation, turn, share)
    }
  }
}

// "Room for 3 more instances" is safe and exact: any number up to 3 fits, and no greater one does.
pub proof fn the_room_is_exact(
  services: [Service],
  limit: Limit,
  shares: List<Share>,
  at: Int,
  extra: Int,
) {
  require services.size <= max_services and allocate(services, limit) == :shared(shares)
  require 0 <= at < shares.size and extra >= 0

  spec allocation = Allocation(shares, limit)
  spec room = allocation.room(shares[at])

  claim room >= 0 and room * shares[at].per_instance <= allocation.spare
  claim (extra <= room)
    == (services[at].instances + extra <= 9_999 and fits_grown(shares, at, extra, limit))
}
